// Apprentices choose their own names, and nobody's may push other people's results out of sight.
import calls { Edit }
import test_tabs { BrowserTab, css }
import server/scenarios { TestClient }
import ../account
import ../feedback
import ../helpers/accounts { id_of, invited, signed_in }
import ../helpers/steps { handing_in, published }
import ../helpers/weaves { twill, twill_lean }
import ../main { play }

with scenarios, test_tabs

const long_mailbox = "w".repeat(64)

fn with_widest_name() -> TestClient {
  person = invited(long_mailbox)
  _ = person.send(Server.account.rename(Edit.of(long_mailbox, "W".repeat(100))))
  person
}

test "a long name doesn't cover the results in the class table" {
  play(() => {
    admin = signed_in("admin")
    _ = with_widest_name().send(handing_in(published(admin, twill()), twill(), twill_lean()))
    tab = admin.open_tab("/class")
    tab.resize(each(390, 1280), 800)

    // The column of names stays in view as the rest scrolls, so it has to leave them room.
    expect tab.bounding_box(css("tbody tr > :first-child")).width
      < tab.bounding_box(css("main")).width / 2.0
  })
}

fn expect_to_fit(tab: BrowserTab, address: Str) {
  tab.visit(address)
  for width in [390, 800, 1280] {
    tab.resize(width, 800)
    expect not tab.overflows_horizontally(css("html"))
  }

  // On a wide screen, any result is in view with no scrolling. The People screen shows none.
  if address == "/people" { return }
  for badge in tab.bounding_boxes(css("main .badge")) { expect badge.x + badge.width <= 1280.0 }
}

test "the longest names and titles fit every screen that shows them" {
  set_time_limit(2m)
  play(() => {
    (admin, ann, bo) = (signed_in("admin"), with_widest_name(), invited("bo"))
    _ = admin.send(Server.account.rename(Edit.of("Admin", "W".repeat(100))))
    (id, ann_id) = (published(admin, twill("W".repeat(60))), id_of(admin, long_mailbox))
    for apprentice in [copy ann, copy bo] {
      _ = apprentice.send(handing_in(id, twill(), twill_lean()))
    }

    _ = admin.send(Server.feedback.write(id, ann_id, 1, Edit.of("", "W".repeat(1_000))))

    shared: List<Text> = ["/", "/attempts", "/patterns/{id}", "/patterns/{id}/attempts/{ann_id}/1"]
    (desk, loom) = (admin.open_tab("/"), ann.open_tab("/"))
    for address in shared + ["/class", "/people"] { expect_to_fit(desk, address) }
    for address in shared { expect_to_fit(loom, address) }
    expect_to_fit(bo.open_tab("/"), "/patterns/{id}?tab=classmates")
  })
}
