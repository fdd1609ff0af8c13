// What someone is asked to press or read has to be in view, or else plainly a scroll away.
import test_tabs { BrowserTab, css }
import server/scenarios
import ../../share/cloth { Cloth }
import ../../share/design { Design }
import ../helpers/accounts { invited, signed_in }
import ../helpers/screens { thread }
import ../helpers/steps { miss_plain_weave, plain_weave_id, published, starting }
import ../helpers/weaves { trial_terms }
import ../main { play }
import ../patterns
import ../samples

with scenarios, test_tabs

fn twill_blocks(width: Int, height: Int) -> BrowserTab {
  signed_in("admin").send(Server.patterns.load_samples())
  tab = invited("ann").open_tab("/")
  tab.resize(width, height)
  tab.click("Twill blocks")
  tab
}

// How many lines of the threading are wholly above the bar that has the outcome.
fn shafts_in_view(tab: BrowserTab, threads: Int) -> Int {
  bar = tab.bounding_box(css(".result"))
  tab.bounding_boxes(css(".threading button")).count(it => it.y + it.height <= bar.y) / threads
}

test "on a laptop, Twill blocks opens with its threading in view" {
  play(() => { expect shafts_in_view(twill_blocks(1366, 768), 16) == 4 })
}

fn are_buttons_covered(tab: BrowserTab, notice: Str) -> Bool {
  (buttons, notices) = (tab.bounding_boxes(css(".result button")), tab.bounding_boxes(css(notice)))
  expect buttons.size == 2 and not notices.is_empty()
  buttons.any(button => notices.any(it => it.overlaps(button)))
}

test "on a laptop, the notice after a miss covers neither Hint nor Hand in" {
  play(() => {
    tab = invited("ann").open_tab("/patterns/{plain_weave_id(signed_in("admin"))}")
    tab.resize(1366, 768)
    thread(tab, [1, 1, 1, 1, 1, 1])
    tab.click("Hand in")
    expect not are_buttons_covered(tab, ".toast")
  })
}

test "on a phone, Twill blocks opens with the lifts of all four shafts" {
  play(() => {
    expect not twill_blocks(390, 800).overflows_horizontally(css(".chart"))
  })
}

fn blank(threads: Int, rows: Int) -> Design {
  Design {
    title: "Blank",
    cloth: Cloth { columns: List.filled(threads, List.filled(rows, false)) },
  }
}

test "on a laptop, a pattern of any height opens with threading in view, under the longest note" {
  set_time_limit(2m)
  play(() => {
    (admin, tab) = (signed_in("admin"), invited("ann").open_tab("/"))
    tab.resize(1366, 768)
    for rows in 2..=16 {
      for (threads, brief) in [(2, ""), (16, "Mind it. ".repeat(66))] {
        tab.visit("/patterns/{published(admin, Design { ..blank(threads, rows), brief })}")
        expect shafts_in_view(tab, threads) >= if brief.is_empty() { 4 } else { 1 }
      }
    }
  })
}

test "on a laptop, the tallest test piece opens with threading in view too" {
  play(() => {
    ann = invited("ann")
    brief = each("", "Mind it. ".repeat(66))
    id = published(signed_in("admin"), Design { ..blank(16, 16), brief, terms: trial_terms })
    ann.send(starting(id, trial_terms))
    tab = ann.open_tab("/patterns/{id}")
    tab.resize(1366, 768)
    expect shafts_in_view(tab, 16) >= if brief.is_empty() { 4 } else { 1 }
  })
}

test "at any size of window, neither a miss nor a refusal covers Hint or Hand in" {
  set_time_limit(2m)
  play(() => {
    (ann, id) = (invited("ann"), plain_weave_id(signed_in("admin")))
    (misses, notice) = each((1, ".toast"), (300, "#notices > *"))
    miss_plain_weave(ann, id, times: misses)
    tab = ann.open_tab("/patterns/{id}")
    for at, width in [320, 390, 600, 767, 768, 1024, 1366, 1920] {
      for (height, shaft) in [(500, 3), (768, 4), (1100, 5)] {
        tab.resize(width, height)
        tab.click("Thread {at % 6 + 1} on shaft {if at < 6 { shaft } else { shaft - 1 }}")
        tab.click("Hand in")
        expect not are_buttons_covered(tab, notice)
      }
    }
  })
}

// Either every square is within the window's width, or the page says that there's more.
fn expect_whole_or_told(tab: BrowserTab) {
  for width in [320, 390, 800, 1366] {
    tab.resize(width, 800)
    frame = tab.bounding_box(css(".chart, .paper"))
    is_cut =
      tab.bounding_boxes(css(".squares")).any(it => it.x + it.width > frame.x + frame.width - 2.0)

    cues = tab.bounding_boxes(css(".cue", text: "Scroll sideways to see the rest"))
    expect cues.count(cue => cue.width > 250.0 and cue.height > 20.0) == if is_cut { 2 } else { 0 }
  }
}

test "a grid that's cut off at the side says so, with any number of shafts" {
  set_time_limit(3m)
  play(() => {
    admin = signed_in("admin")
    threads = each(10, 16)
    id = published(admin, blank(threads, 4))
    tab = invited("ann").open_tab("/patterns/{id}")
    for _ in 4..16 {
      expect_whole_or_told(tab)
      tab.click("Add a shaft")
    }

    expect_whole_or_told(tab)
    for address in ["{id}/edit", "{id}?tab=answer"] {
      expect_whole_or_told(admin.open_tab("/patterns/{address}"))
    }

    // After an attempt, the designer only has a picture of the grid.
    thread(tab, List.filled(threads, 1))
    tab.click("Hand in")
    designer = admin.open_tab("/patterns/{id}/edit")
    expect designer.count(css(".fixed-grid")) == 1
    expect_whole_or_told(designer)
  })
}

fn class_table(patterns: [Design]) -> BrowserTab {
  admin = signed_in("admin")
  for design in patterns { _ = published(admin, design) }
  for name in ["ann", "bo", "cy", "di"] { _ = invited(name) }
  admin.open_tab("/class")
}

fn says_that_it_scrolls(tab: BrowserTab) -> Bool {
  top = tab.bounding_box(css("table")).y
  tab.bounding_boxes(css(".cue", text: "Scroll sideways to see the rest"))
    .any(cue => cue.width > 250.0 and cue.height > 20.0 and cue.y < top)
}

test "the class table says above it that it scrolls sideways, just when it's too wide" {
  (patterns, width, is_too_wide) =
    each((8, 390, true), (8, 1366, true), (1, 390, true), (1, 1366, false), (6, 1366, false))
  play(() => {
    tab = class_table(samples.all[..patterns])
    tab.resize(width, 800)
    expect says_that_it_scrolls(tab) == is_too_wide
    expect tab.overflows_horizontally(css(".class-table")) == is_too_wide
    expect not tab.overflows_horizontally(css("html"))
  })
}

test "the class table scrolls to its last column, and the names stay in view" {
  play(() => {
    tab = class_table(samples.all)
    tab.resize(390, 800)
    name = css("tbody tr:first-child > :first-child")
    tab.scroll_by(name, 2000.0, 0.0)
    last = tab.bounding_box(css("thead th:last-child"))
    expect last.x + last.width <= 390.0 and tab.bounding_box(name).x >= 0.0
  })
}

test "on a phone, an empty class table's words are in view" {
  play(() => {
    admin = signed_in("admin")
    admin.send(Server.patterns.load_samples())
    tab = admin.open_tab("/class")
    tab.resize(390, 800)
    words = tab.bounding_box(
      css("table ~ *", text: "No apprentices have joined yet. You can invite them from People.")
    )
    expect words.x >= 0.0 and words.x + words.width <= 390.0
  })
}
