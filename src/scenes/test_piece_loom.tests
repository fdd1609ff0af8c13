// An apprentice sits Trial at the loom.
import calls { Edit }
import test_tabs { BrowserTab, css, role }
import server/scenarios { becomes_true, kill, move_clock, start, wait }
import ../../share/cloth { Cloth }
import ../../share/design { Design, Stage }
import ../../share/terms { Terms }
import ../attempts
import ../helpers/accounts { invited, signed_in }
import ../helpers/screens { drawing, raise, set_up_plain_miss, thread, ticks }
import ../helpers/steps { begin_trial, move_to, published, sat_trial, starting, wait_until }
import ../helpers/weaves { four_shaft_terms, plain, trial, trial_on_six, trial_terms }
import ../main { play }
import ../patterns

with scenarios, test_tabs

fn left(tab: BrowserTab) -> List<Text> { tab.texts(css(".left :is(strong, small)")) }

fn words(tab: BrowserTab) -> List<Text> { tab.texts(css(".result :is(small, button)")) }

// Hands in, and returns the grade and the outcome that are shown.
fn hand_in(tab: BrowserTab) -> List<Text> {
  tab.click("Hand in")
  tab.texts(css("dialog :is(.badge, .outcome strong, .outcome small)"))
}

test "the loom gives no help in a sitting, and each attempt shows its grade and marks at once" {
  set_time_limit(2m)
  play(() => {
    id = published(signed_in("admin"), trial())
    tab = sat_trial("ann", id, []).open_tab("/patterns/{id}")
    for _ in 4..6 { tab.click("Add a shaft") }
    expect tab.is_disabled("Add a shaft") and tab.is_disabled("Hand in")
    expect words(tab) == ["3 attempts left", "8 threads need a shaft", "Hand in"]

    thread(tab, [1, 2, 3, 4, 1, 2, 3, 4])
    for shaft, rows in [[1, 4], [1, 2], [2, 3], [3, 4], [1, 4], [1, 2]] {
      raise(tab, shaft + 1, rows)
    }

    // This is lean, and then the miss.
    for first_row in ["##..##..", ".#...#.."] {
      if first_row[0] == '.' { raise(tab, 1, [1]) }
      expect drawing(tab, ".loom .cloth", 8)[0] == first_row
      expect words(tab) == ["3 attempts left", "Hand in"]
      expect tab.count(css(".mark, .outcome, .hint")) == 0
    }

    expect hand_in(tab)
      == ["Doesn't match", "2 crossings differ", "Each one is marked on the cloth."]
    expect tab.count(css(".mark")) == 2 and tab.count(css(".workbench > .chart .mark")) == 0
    for number in [1, 5] {
      expect tab.is_visible(role(:img, "Thread {number} differs in row 1"))
    }

    tab.click("Back to the loom")
    expect words(tab) == ["2 attempts left", "Handed in"] and tab.count(css(".mark")) == 0

    raise(tab, 1, [1])
    for name in ["Thread 5 on shaft 5", "Thread 6 on shaft 6"] { tab.click(name) }
    wait(1s)
    expect hand_in(tab) == ["Passed", "Every crossing matches, on 6 shafts", "That's a pass."]
    tab.click("Back to the loom")

    for name in ["Thread 5 on shaft 1", "Thread 6 on shaft 2"] { tab.click(name) }
    wait(1s)
    expect hand_in(tab) == [
      "Extra credit",
      "Every crossing matches, on 4 shafts",
      "That's a pass, with extra credit.",
    ]
    tab.click("Back to the loom")
    expect left(tab) == ["Your sitting has ended", "You've used all your attempts."]
    expect tab.is_disabled("Hand in") and tab.count(css(".target .square")) == 32
    expect tab.is_visible("Attempts (3)") and not tab.is_visible("Hint")
  })
}

test "until the release, an attempt's own screen tells only instructors the fewest shafts" {
  play(() => {
    admin = signed_in("admin")
    id = published(admin, trial())
    (tab, desk) = (
      sat_trial("ann", id, [trial_on_six()]).open_tab("/patterns/{id}?tab=attempts"),
      admin.open_tab("/attempts"),
    )
    for reader in [tab, desk] { reader.click(css("tbody a")) }
    fewest = "It can be done with 4, for extra credit."
    expect tab.texts(css(".outcome small")) == ["That's a pass."] and desk.is_visible(fewest)
    for stage in [Stage.closed, Stage.released] { move_to(admin, id, stage) }
    expect becomes_true(5s, () => tab.is_visible(fewest))
  })
}

test "the loom counts down by the server's clock, on any device, and hands nothing in" {
  set_time_limit(2m)
  play(() => {
    (admin, ann) = (signed_in("admin"), invited("ann"))
    id = published(admin, trial())
    started = begin_trial(ann, id)
    kill()
    start([])
    wait_until(started + 10m)
    tab = signed_in("ann").open_tab("/patterns/{id}", browser: "phone")
    expect left(tab) == ["20:00 left", "3 attempts left"]
    thread(tab, [1, 1, 1, 1, 1, 1, 1, 1])

    wait_until(started + 11m + 500ms)
    move_to(admin, id, :closed)
    wait(4s)
    expect left(tab)[0] == "18:56 left" and tab.is_visible("Closed to attempts")
    move_to(admin, id, :open)

    // The device's clocks stay behind, as if it had slept.
    move_clock(18m)
    wait_until(started + 29m + 30s + 500ms)
    expect left(tab)[0] == "0:30 left" and tab.is_enabled("Hand in")

    tab.set_network(each(:ok, :offline))
    wait_until(started + 30m + 500ms)
    expect left(tab) == ["Your sitting has ended", "Your time is up."]
      and tab.is_disabled("Hand in")
    tab.set_network(:ok)
    tab.reload()
    expect left(tab)[1] == "Your time is up." and tab.count(css(".target .square")) == 32
    expect admin.send(Server.attempts.at_pattern(id)).is_empty()
  })
}

test "a loom of two shafts begins with two, whatever was kept from before it was a test piece" {
  play(() => {
    (admin, ann) = (signed_in("admin"), invited("ann"))
    ordinary = Design { title: "Plain", cloth: Cloth.drawn(["#.", ".#"]) }
    id = published(admin, ordinary)
    tab = ann.open_tab("/patterns/{id}")
    thread(tab, [3, 4])
    terms = Terms { ..trial_terms, shafts: 2 }
    move_to(admin, id, :draft)
    _ = admin.send(Server.patterns.update(id, Edit.of(ordinary, Design { ..ordinary, terms })))
    move_to(admin, id, :open)
    ann.send(starting(id, terms))
    tab.reload()
    expect tab.texts(css(".stepper span")) == ["2 shafts"] and tab.is_disabled("Add a shaft")
  })
}

test "a practice setup carries into a sitting, unless its loom has more shafts than the terms give" {
  play(() => {
    (ida, ann) = (invited("ida", :instructor), invited("ann"))
    id = published(ida, plain())
    tab = ann.open_tab("/patterns/{id}")
    set_up_plain_miss(tab)
    terms = Terms { ..four_shaft_terms, shafts: each(4, 3) }
    move_to(ida, id, :draft)
    _ = ida.send(Server.patterns.update(id, Edit.of(plain(), plain(terms))))
    move_to(ida, id, :open)
    expect becomes_true(5s, () => tab.is_visible("Start"))
    for label in ["Start", "Start now"] { tab.click(label) }

    (threading, lifts) = (ticks(tab, ".threading", 4), ticks(tab, ".lift_plan", terms.shafts))
    if terms.shafts == 4 {
      expect threading == ["#.#.", ".#.#", "....", "...."] and lifts == ["#...", "...."]
    } else {
      expect threading == ["....", "....", "...."] and lifts == ["...", "..."]
    }

    expect tab.count(css(".mark")) == 0 and not tab.is_visible("Hint")
  })
}

test "the time and attempts left are in view and uncovered, at any size of window and scroll" {
  set_time_limit(2m)
  play(() => {
    cloth = Cloth { columns: List.filled(16, List.filled(16, false)) }
    id = published(signed_in("admin"), Design { ..trial(), cloth, brief: "Mind it. ".repeat(66) })
    tab = sat_trial("ann", id, []).open_tab("/patterns/{id}")
    for (width, height) in [
      (320, 568), (390, 800), (768, 500), (769, 500), (844, 390), (1366, 768),
    ] {
      tab.resize(width, height)
      for distance in [-9000.0, 300.0, 9000.0] {
        tab.scroll_by(css("html"), 0.0, distance)
        (box, nav) = (tab.bounding_box(css(".left")), tab.bounding_box(css("nav")))
        expect box.y >= 0.0 and box.y + box.height <= F64(height) and not box.overlaps(nav)
      }
    }
  })
}
