// The instructor's screens at the end of a long course, whose attempts take many pages of a table.
import test_tabs { css }
import server/scenarios { becomes_true }
import ../helpers/accounts { invited, signed_in }
import ../helpers/screens { table_rows }
import ../helpers/steps { handing_in, published }
import ../helpers/weaves { twill, twill_lean, twill_miss, twill_wasteful }
import ../main { play }

with scenarios, test_tabs

test "an instructor can reach the first and the last of 3,000 attempts" {
  set_time_limit(10m)
  play(() => {
    (admin, ann, bo, cy) = (signed_in("admin"), invited("ann"), invited("bo"), invited("cy"))
    (id, other_id) = (published(admin, twill()), published(admin, twill("Serge")))
    others = List.filled_by(8, at => invited("other-{at}"))

    // Cy's one attempt is the oldest, and Ann's extra credit is in the middle of her 300.
    _ = cy.send(handing_in(other_id, twill(), twill_lean()))
    for number in 1..=300 {
      setup = if number % 2 == 0 { twill_miss() } else { twill_wasteful() }
      if number < 300 { _ = bo.send(handing_in(other_id, twill(), setup)) }
      for other in others { _ = other.send(handing_in(id, twill(), setup)) }
      _ = ann.send(handing_in(id, twill(), if number == 124 { twill_lean() } else { setup }))
    }

    tab = admin.open_tab("/attempts")
    expect table_rows(tab, 4)[0] == "ann ann@example.com | Twill | 300 | Doesn't match"
    page_size = tab.count(css("tbody tr"))
    tab.click("Next page")

    // Each round has ten attempts, but for the last, which has nine.
    expect page_size == 25 and table_rows(tab, 3)[0] == "other-2 other-2@example.com | Twill | 298"
    tab.type(css("input[type=search]"), "cy")
    expect becomes_true(
      5s,
      () => table_rows(tab, 4) == ["cy cy@example.com | Serge | 1 | Extra credit"],
    )

    tab.visit("/patterns/{id}")
    expect tab.is_visible("Attempts (2700)")
    tab.visit("/class")
    expect table_rows(tab, 6)
      == [
        "ann ann@example.com | 1 | 1 | 0 | 3 shafts after a pass | –",
        "bo bo@example.com | 1 | 0 | 0 | – | 4 shafts",
        "cy cy@example.com | 1 | 1 | 0 | – | 3 shafts",
      ] + List.filled_by(8, at => "other-{at} other-{at}@example.com | 1 | 0 | 0 | 4 shafts | –")
    tab.click(css("tbody tr:first-child a"))
    expect tab.has_text(css("hgroup"), "Attempt 124 of 300")
  })
}
