// Ann presses Hand in while her connection is down.
import test_tabs { BrowserTab, css }
import server/scenarios { TestClient, becomes_true, wait }
import ../../share/cloth { Cloth }
import ../../share/design { Design }
import ../../share/grading { Grade }
import ../../share/terms { Terms }
import ../account { joined, signed_in }
import ../attempts
import ../main { play }
import ../patterns { move_to, published }
import ./loom { raise, thread, ticks }

with scenarios, test_tabs

pub const short_terms = Terms { shafts: 4, attempts: 3, minutes: 30 }

pub fn plain(terms: Terms? = none) -> Design {
  Design { title: "Plain", cloth: Cloth.drawn(["#.#.", ".#.#"]), terms }
}

pub fn set_up_the_miss(tab: BrowserTab) {
  thread(tab, [1, 2, 1, 2])
  raise(tab, 1, [1])
}

fn results(person: TestClient, pattern_id: Str) -> List<(Grade, Int)> {
  listed = person.send(Server.attempts.at_pattern(pattern_id))
  listed.map(it => (it.verdict.grade, Int(it.verdict.wrong_crossings)))
}

test "Hand in waits for the server, and a lift that's mended meanwhile takes another press" {
  play(() => {
    (ann, id) = (joined("ann"), published(signed_in("admin"), plain(short_terms)))
    tab = ann.open_tab("/patterns/{id}")
    for label in ["Start", "Start now"] { tab.click(label) }
    set_up_the_miss(tab)
    tab.set_network(:offline)
    tab.click("Hand in")
    expect tab.is_disabled("Handing in…")
    raise(tab, 2, [2])
    expect tab.is_disabled("Handing in…") and not tab.is_visible("Hand in")

    tab.set_network(:ok)
    expect becomes_true(20s, () => tab.is_visible("Back to the loom"))
    tab.click("Back to the loom")
    expect results(ann, id) == [(:no_match, 2)] and tab.is_visible("2 attempts left")
    expect ticks(tab, ".lift_plan", 4) == ["#...", ".#.."]
    tab.click("Hand in")
    expect results(ann, id) == [(:no_match, 2), (:extra_credit, 0)]
  })
}

test "a hand-in that's refused after an outage is explained, and can be made again" {
  play(() => {
    (admin, ann) = (signed_in("admin"), joined("ann"))
    id = published(admin, plain())
    tab = ann.open_tab("/patterns/{id}")
    set_up_the_miss(tab)
    tab.set_network(:offline)
    tab.click("Hand in")
    expect tab.is_disabled("Handing in…")
    move_to(admin, id, :closed)

    tab.set_network(:ok)
    refusal = "This pattern is closed, so it takes no more attempts."
    expect becomes_true(20s, () => tab.is_visible(refusal))
    expect results(ann, id).is_empty() and ticks(tab, ".lift_plan", 4) == ["#...", "...."]
    expect ticks(tab, ".threading", 4) == ["#.#.", ".#.#", "....", "...."]
    move_to(admin, id, :open)
    expect becomes_true(5s, () => tab.is_visible("Hand in")) and tab.is_enabled("Hand in")
  })
}
