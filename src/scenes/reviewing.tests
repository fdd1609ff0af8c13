// Instructors and apprentices look back at attempts.
import calls { Edit }
import test_tabs { css }
import server/scenarios { TestClient, becomes_true }
import ../account
import ../helpers/accounts { id_of, invited, signed_in }
import ../helpers/screens { drawing, table_rows }
import ../helpers/steps { handing_in, plain_weave_id, published }
import ../helpers/weaves {
  plain_weave, plain_weave_on, twill, twill_lean, twill_miss, twill_wasteful,
}
import ../main { play }

with scenarios, test_tabs

// Ann fails, passes and then earns extra credit at Twill. Between those, Bo fails at Serge.
fn busy_morning(admin: TestClient, ann: TestClient) -> Text {
  (id, other_id, bo) = (published(admin, twill()), published(admin, twill("Serge")), invited("bo"))
  _ = ann.send(handing_in(id, twill(), twill_miss()))
  _ = bo.send(handing_in(other_id, twill(), twill_miss()))
  for setup in [twill_wasteful(), twill_lean()] { _ = ann.send(handing_in(id, twill(), setup)) }
  id
}

test "an instructor sees all attempts, newest first, with extra credit shown" {
  play(() => {
    (admin, ann) = (signed_in("admin"), invited("ann"))
    tab = admin.open_tab("/attempts")
    expect tab.is_visible("Nothing has been handed in yet.")
    id = busy_morning(admin, ann)
    expect becomes_true(5s, () => tab.count(css("tbody tr")) == 4)
    expect table_rows(tab, 6) == [
      "ann ann@example.com | Twill | 3 | Extra credit | 0 | 3",
      "ann ann@example.com | Twill | 2 | Passed | 0 | 4",
      "bo bo@example.com | Serge | 1 | Doesn't match | 2 | 3",
      "ann ann@example.com | Twill | 1 | Doesn't match | 2 | 3",
    ]
    tab.visit("/patterns/{id}")
    expect table_rows(tab, 3) == [
      "ann ann@example.com | 3 | Extra credit",
      "ann ann@example.com | 2 | Passed",
      "ann ann@example.com | 1 | Doesn't match",
    ]
  })
}

test "an attempt is drawn as it was handed in, and says if it came after a pass" {
  play(() => {
    (admin, ann) = (signed_in("admin"), invited("ann"))
    tab = admin.open_tab("/patterns/{busy_morning(admin, ann)}")
    after_a_pass = "ann had already passed, so classmates' setups were open to them."
    tab.click(css("tbody tr:first-child a"))
    expect tab.texts(css("h1 .badge")) == ["Extra credit"] and tab.is_visible(after_a_pass)
    expect not tab.is_visible("Later")
    tab.click("Earlier")
    expect tab.texts(css("h1 .badge")) == ["Passed"] and not tab.is_visible(after_a_pass)
    expect drawing(tab, ".lift_plan", 4) == ["##.#", ".##.", "#.##"]
    tab.click("Earlier")
    expect tab.has_text(css("hgroup"), "Attempt 1 of 3") and tab.count(css(".mark")) == 2
    expect drawing(tab, ".threading", 4) == ["#...", ".#.#", "..#."]
    expect drawing(tab, ".loom .cloth", 4) == ["##.#", ".###", "#.#."]
    expect tab.name_of(css(".threading")) == "Threading: 1, 2, 3, 2"
    tab.click("Later")
    expect tab.has_text(css("hgroup"), "Attempt 2 of 3")
  })
}

test "an apprentice sees only their own attempts, and can't open another's by its address" {
  play(() => {
    (admin, ann) = (signed_in("admin"), invited("ann"))
    id = busy_morning(admin, ann)
    own = ann.open_tab("/patterns/{id}")
    expect own.texts(css("h1 .badge")) == ["Extra credit"]
    own.click("Attempts (3)")
    expect table_rows(own, 2)
      == ["Attempt 3 | Extra credit", "Attempt 2 | Passed", "Attempt 1 | Doesn't match"]

    tab = signed_in("bo").open_tab("/attempts")
    expect table_rows(tab, 3) == ["Serge | 1 | Doesn't match"]
    tab.visit("/patterns/{id}/attempts/{id_of(admin, "ann")}/{each(1, 3, 9)}")
    expect tab.texts(css("h1")) == ["That attempt isn't one that you can open."]
  })
}

test "an instructor can tell namesakes apart, and one isn't sent the other's address" {
  play(() => {
    (admin, ann, bo) = (signed_in("admin"), invited("ann"), invited("bo"))
    id = plain_weave_id(admin)
    for (apprentice, name) in [(copy ann, "ann"), (copy bo, "bo")] {
      _ = apprentice.send(handing_in(id, plain_weave(), plain_weave_on("121212")))
      _ = apprentice.send(Server.account.rename(Edit.of(name, "Ann")))
    }

    desk = admin.open_tab("/class")
    expect table_rows(desk, 1) == ["Ann ann@example.com", "Ann bo@example.com"]
    desk.visit(each("/attempts", "/patterns/{id}"))
    expect table_rows(desk, 1) == ["Ann bo@example.com", "Ann ann@example.com"]
    desk.click(css("button:not(th *)", text: "Apprentice"))
    desk.click(css("label", showing: "Ann (bo@example.com)"))
    expect table_rows(desk, 1) == ["Ann bo@example.com"]
    desk.press("escape")
    desk.click(css("tbody a"))
    expect desk.texts(css("hgroup p"))[0] == "bo@example.com"

    tab = ann.open_tab("/patterns/{id}?tab=classmates")
    expect tab.is_visible("Ann's setup")
    for address in ["/", "/attempts", "/class", "/people"] { tab.visit(address) }
    for name in ["ann", "bo"] { tab.visit("/patterns/{id}/attempts/{id_of(admin, name)}/1") }
    expect not tab.received_text().contains("bo@")
  })
}

test "only an instructor is shown the answer" {
  play(() => {
    admin = signed_in("admin")
    address = "/patterns/{published(admin, twill())}?tab=answer"
    tab = admin.open_tab(address)
    expect tab.is_visible("Fewest shafts: 3.")
    expect drawing(tab, ".threading", 4) == ["#..#", ".#..", "..#."]
    expect drawing(tab, ".lift_plan", 3) == ["##.", ".##", "#.#"]
    expect not invited("ann").open_tab(address).is_visible("Fewest shafts: 3.")
  })
}
