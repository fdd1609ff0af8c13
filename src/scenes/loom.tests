// An apprentice works at the loom. The pattern is `twill`, whose rows are ##.#, .##. and #.##.
import calls { Edit }
import test_tabs { BoundingBox, BrowserTab, css, open_blank_tab, open_tab, role }
import server/scenarios { becomes_true, wait }
import ../../share/cloth { Cloth }
import ../../share/design { Design }
import ../attempts
import ../helpers/accounts { invited, sign_in_by_form, signed_in }
import ../helpers/screens { drawing, raise, set_up_plain_miss, set_up_twill_pass, thread, ticks }
import ../helpers/steps { handing_in, move_to, plain_weave_id, published }
import ../helpers/weaves { plain, twill, twill_wasteful }
import ../main { play }
import ../patterns

with scenarios, test_tabs

fn outcome(tab: BrowserTab) -> List<Text> { tab.texts(css(".outcome :is(strong, small)")) }

test "the cloth is drawn as it's set up, with a mark on each crossing that differs" {
  play(() => {
    tab = invited("ann").open_tab("/patterns/{published(signed_in("admin"), twill())}")
    expect drawing(tab, ".target .cloth", 4) == ["##.#", ".##.", "#.##"]
    expect tab.name_of(css(".target .cloth")).contains("Thread 3 is up in rows: 2, 3.")
    expect outcome(tab)[0] == "4 threads need a shaft" and tab.is_disabled("Hand in")

    thread(tab, [1, 2, 3])
    raise(tab, 1, [1, 3])
    raise(tab, 2, [1, 2])
    expect outcome(tab) == ["1 thread needs a shaft", "So far, 2 crossings differ."]
    expect tab.count(css(".loose")) == 1 and tab.count(css(".mark")) == 2

    raise(tab, 3, [2, 3])
    tab.click("Thread 4 on shaft 2")
    expect drawing(tab, ".loom .cloth", 4) == ["##.#", ".###", "#.#."]
    expect outcome(tab)[0] == "2 crossings differ" and tab.count(css(".mark")) == 2
    for row in [2, 3] {
      expect tab.is_visible(role(:img, "Thread 4 differs in row {row}"))
    }

    tab.click("Thread 4 on shaft 4")
    raise(tab, 4, [1, 3])
    expect outcome(tab)
      == ["Every crossing matches, on 4 shafts", "It can be done with 3, for extra credit."]
    tab.click("Thread 4 on shaft 1")
    expect outcome(tab)[0] == "Every crossing matches, on 3 shafts" and tab.count(css(".mark")) == 0
  })
}

test "a mark sits on the crossing that it's about" {
  play(() => {
    tab = invited("ann").open_tab("/patterns/{published(signed_in("admin"), twill())}")
    set_up_twill_pass(tab)
    raise(tab, 2, [2])
    mark = tab.bounding_box(css(".mark"))
    under_mark =
      tab.bounding_boxes(css(".loom .cloth > .square")).map(square => square.overlaps(mark))
    expect under_mark.count(it => it) == 1 and under_mark[4 + 2]
  })
}

test "a setup is handed in once, whatever the network does" {
  play(() => {
    (ann, id) = (invited("ann"), published(signed_in("admin"), twill()))
    tab = ann.open_tab("/patterns/{id}")
    set_up_twill_pass(tab)
    tab.set_network(each(:ok, :lost_request(1), :lost_reply(1), :repeat(5s)))
    tab.click("Hand in")
    wait(45s)
    expect ann.send(Server.attempts.at_pattern(id)).map(it => it.verdict.grade) == [:extra_credit]
    expect tab.is_disabled("Handed in")
  })
}

test "unfinished work outlasts a reload, and Undo brings back a removed shaft" {
  play(() => {
    tab = invited("ann").open_tab("/patterns/{published(signed_in("admin"), twill())}")
    set_up_twill_pass(tab)
    tab.reload()
    tab.click("Remove a shaft")
    expect outcome(tab)[0] == "2 threads need a shaft"
    tab.click("Start over")
    for _ in 0..2 { tab.click("Undo") }
    expect outcome(tab)[0] == "Every crossing matches, on 3 shafts"
  })
}

test "on another device, the loom begins as it was last handed in" {
  play(() => {
    (ann, id) = (invited("ann"), published(signed_in("admin"), twill()))
    _ = ann.send(handing_in(id, twill(), twill_wasteful()))
    expect outcome(ann.open_tab("/patterns/{id}"))[0] == "Every crossing matches, on 4 shafts"
  })
}

test "work that was handed in gives way to a later attempt from another device" {
  play(() => {
    (ann, id) = (invited("ann"), published(signed_in("admin"), twill()))
    tab = ann.open_tab("/patterns/{id}")
    thread(tab, [1, 1, 1, 1])
    tab.click("Hand in")
    _ = ann.send(handing_in(id, twill(), twill_wasteful()))
    tab.reload()
    expect outcome(tab)[0] == "Every crossing matches, on 4 shafts"
  })
}

test "an apprentice is told if the pattern is closed or redrawn just before they hand in" {
  play(() => {
    (admin, ann) = (signed_in("admin"), invited("ann"))
    id = published(admin, twill())
    tab = ann.open_tab("/patterns/{id}")
    set_up_twill_pass(tab)
    tab.set_network(:late_request(2s))
    tab.click("Hand in")
    if each(true, false) {
      move_to(admin, id, :closed)
      expect becomes_true(
        9s,
        () => tab.is_visible("This pattern is closed, so it takes no more attempts."),
      )
    } else {
      smaller = Design { ..twill(), cloth: Cloth.drawn(["#.", ".#"]) }
      _ = admin.send(Server.patterns.update(id, Edit.of(twill(), smaller)))
      expect becomes_true(9s, () => tab.has_text(css("body"), "has just changed this pattern"))
      expect becomes_true(9s, () => outcome(tab)[0] == "2 threads need a shaft")
    }

    expect ann.send(Server.attempts.at_pattern(id)).is_empty()
  })
}

test "a grid that's redrawn at the same size keeps the setup on the loom, but not its Undo" {
  play(() => {
    (ida, ann) = (invited("ida", :instructor), invited("ann"))
    id = published(ida, plain())
    tab = ann.open_tab("/patterns/{id}")
    set_up_plain_miss(tab)
    expect tab.is_enabled("Undo")
    redrawn = Design { ..plain(), cloth: Cloth.drawn(["#.#.", "...."]) }
    _ = ida.send(Server.patterns.update(id, Edit.of(plain(), redrawn)))

    expect becomes_true(5s, () => outcome(tab)[0] == "Every crossing matches, on 2 shafts")
    expect ticks(tab, ".threading", 4) == ["#.#.", ".#.#", "....", "...."]
    expect ticks(tab, ".lift_plan", 4) == ["#...", "...."] and tab.is_disabled("Undo")
    tab.click("Hand in")
    expect ann.send(Server.attempts.at_pattern(id)).map(it => (it.number, it.verdict.grade))
      == [(1, :extra_credit)]
  })
}

test "a hint picks out the threads that it's about, and goes at the next change" {
  play(() => {
    tab = invited("ann").open_tab("/patterns/{published(signed_in("admin"), twill())}")
    thread(tab, [1, 2, 1])
    tab.click("Hint")
    expect tab.has_text(css(".hint"), "Threads 1 and 3 share a shaft")
    expect tab.count(css(".target .band")) == 2
    tab.click("Thread 3 on shaft 3")
    expect tab.count(css(".hint")) == 0
  })
}

test "the guide's chart shows the mistake that its caption describes" {
  play(() => {
    tab = invited("ann").open_tab("/")
    tab.click("Guide")
    expect tab.has_text(css("section"), "You have one sitting")
    expect tab.count(css(".mark")) == 2
    for row in [2, 3] {
      expect tab.is_visible(role(:img, "Thread 6 differs in row {row}"))
    }
  })
}

test "the chart stays still as a hint comes and goes, and fits a phone" {
  play(() => {
    tab = invited("ann").open_tab("/patterns/{published(signed_in("admin"), twill())}")
    tab.resize(each(390, 800, 1280), 500)
    thread(tab, [1, 2, 1])
    height = tab.bounding_box(css(".workbench")).height
    tab.click("Hint")
    expect tab.bounding_box(css(".workbench")).height == height
    expect not tab.overflows_horizontally(css("html"))
  })
}

test "a flick down a shaft's lifts raises it in every row" {
  play(() => {
    tab = invited("ann").open_tab("/patterns/{plain_weave_id(signed_in("admin"))}")
    tab.point_at("Raise shaft 1 in row 1", 5.0, 5.0)
    tab.pointer_down()
    tab.point_at("Raise shaft 1 in row 6", 5.0, 5.0)
    tab.pointer_up()
    expect ticks(tab, ".lift_plan", 4) == List<Text>.filled(6, "#...")
  })
}

test "a finger ticks a square once" {
  play(() => {
    address: Text = "/patterns/{published(signed_in("admin"), twill())}"
    (_, tab) = (invited("ann"), open_blank_tab())
    tab.add_touch_screen()
    tab.visit(address)
    sign_in_by_form(tab, "ann", "a-password")
    tab.tap("Thread 2 on shaft 3")
    expect outcome(tab)[0] == "3 threads need a shaft"
  })
}

test "on a shared computer, the next apprentice doesn't find the last one's setup" {
  play(() => {
    address: Text = "/patterns/{published(signed_in("admin"), twill())}"
    (_, _, tab) = (invited("ann"), invited("bo"), open_tab(address))
    sign_in_by_form(tab, "ann", "a-password")
    set_up_twill_pass(tab)
    expect tab.stored_keys(:local).any(key => key.contains("loom"))
    tab.click("Sign out")
    expect not tab.stored_keys(:local).any(key => key.contains("loom"))
    sign_in_by_form(tab, "bo", "a-password")
    tab.visit(address)
    expect outcome(tab)[0] == "4 threads need a shaft"
  })
}

test "a closed pattern is still there for practice, and takes attempts again once it's reopened" {
  play(() => {
    admin = signed_in("admin")
    id = published(admin, twill())
    move_to(admin, id, :closed)
    tab = invited("ann").open_tab("/patterns/{id}")
    set_up_twill_pass(tab)
    expect tab.is_visible("Closed, so this is only practice") and not tab.is_visible("Hand in")
    move_to(admin, id, :open)
    wait(5s)
    tab.click("Hand in")
    expect tab.is_visible("You wove Twill on 3 shafts, and it can't be done with fewer.")
  })
}

test "the dialog for a plain pass leads back to the loom, and a miss is only a notice" {
  play(() => {
    tab = invited("ann").open_tab("/patterns/{published(signed_in("admin"), twill())}")
    set_up_twill_pass(tab)
    tab.click("Thread 4 on shaft 3")
    tab.click("Hand in")
    expect tab.is_visible("Handed in. It doesn't match yet, so keep going.")
    expect tab.count(css("h1 .badge")) == 0
    wait(10s)
    raise(tab, 3, [1, 3])
    tab.click("Hand in")
    expect tab.is_visible("You wove Twill on 4 shafts. There's extra credit for using fewer.")
    tab.click("Try for fewer shafts")
    expect tab.texts(css("h1 .badge")) == ["Passed"]
  })
}

test "the next hand-in clears the notice of a miss, even after a look at another tab" {
  play(() => {
    signed_in("admin").send(Server.patterns.load_samples())
    tab = invited("ann").open_tab("/")
    tab.click("Satin")
    tab.click("Add a shaft")
    for shaft, dips in [1, 4, 2, 5, 3] {
      raise(tab, shaft + 1, List.filled_by(10, at => at + 1).filter(row => row % 5 != dips % 5))
    }

    thread(tab, [1, 2, 3, 4, 5, 1, 2, 3, 4])
    for last_shaft in [3, 4] {
      tab.click("Thread 10 on shaft {last_shaft}")
      tab.click("Hand in")
      expect tab.count(css(".toast", showing: "doesn't match")) == 1
      wait(1s)
    }

    if each(true, false) {
      for name in ["Attempts (2)", "Loom"] { tab.click(name) }
    }

    tab.click("Thread 10 on shaft 5")
    expect tab.count(css(".toast")) == 1
    tab.click("Hand in")
    expect tab.is_visible("Passed, with extra credit")
    expect not tab.screen().contains("doesn't match")
  })
}

test "random clicking never breaks the loom or the designer" {
  set_time_limit(2m)
  play(() => {
    admin = signed_in("admin")
    id = published(admin, twill())
    tab = if each(true, false) {
      invited("ann").open_tab("/patterns/{id}")
    } else {
      admin.open_tab("/patterns/{id}/edit")
    }

    tab.run_random_steps(60)
  })
}

// The positions of the squares whose middles are under a band, on the pattern or the woven cloth.
fn highlighted(tab: BrowserTab, side: Str = ".target") -> List<Int> {
  bands = tab.bounding_boxes(css("{side} .band"))
  squares = tab.bounding_boxes(css("{side} .cloth > .square"))
  List.filled_by(squares.size, at => at).filter(at => {
    middle = BoundingBox { x: squares[at].x + 9.0, y: squares[at].y + 9.0, width: 1.0, height: 1.0 }
    bands.any(band => band.overlaps(middle))
  })
}

test "pointing at the threading picks out that thread, and at the lifts that row" {
  play(() => {
    tab = invited("ann").open_tab("/patterns/{published(signed_in("admin"), twill())}")
    tab.hover("Thread 2 on shaft 4")
    expect highlighted(tab) == [1, 5, 9]
    tab.hover("Raise shaft 3 in row 2")
    expect highlighted(tab) == [4, 5, 6, 7]
  })
}

test "each tick shows its shaft's number, and each pattern has a loom of its own" {
  play(() => {
    admin = signed_in("admin")
    (id, other_id) = (published(admin, twill()), published(admin, twill("Serge")))
    tab = invited("ann").open_tab("/patterns/{id}")
    set_up_twill_pass(tab)
    expect tab.texts(css(".threading .on")) == ["1", "2", "4", "4"]
    expect tab.texts(css(".lift_plan .on")) == ["1", "4", "1", "2", "2", "4"]
    tab.visit("/patterns/{other_id}")
    expect outcome(tab)[0] == "4 threads need a shaft"
  })
}

test "a loose thread is drawn as a gap in its own column" {
  play(() => {
    tab = invited("ann").open_tab("/patterns/{published(signed_in("admin"), twill())}")
    set_up_twill_pass(tab)
    tab.click("Thread 3 on shaft 2")
    tab.hover("Start over")  // so that no thread is picked out
    expect highlighted(tab, ".loom") == [2, 6, 10]
  })
}

test "threads, rows and shafts are numbered from 1, and an empty shaft's cord is idle" {
  play(() => {
    tab = invited("ann").open_tab("/patterns/{published(signed_in("admin"), twill())}")
    set_up_twill_pass(tab)
    tab.click("Add a shaft")
    for side in [".target", ".loom"] {
      expect tab.texts(css("{side} .over-cloth span")).join("") == "1234"
      expect tab.texts(css("{side} .by-cloth span")).join("") == "123"
    }

    for ruler in [".by-threading", ".above-lifts"] {
      expect tab.texts(css("{ruler} span")).join("") == "12345"
    }

    expect List.filled_by(5, at => tab.count(css(".cord.idle:nth-child({at + 1})")) == 1)
      == [false, false, true, false, true]
  })
}
