// What an apprentice is asked to press has to be in view, or else plainly a scroll away.
import test_tabs { BrowserTab, css }
import server/scenarios
import ../account { joined, signed_in }
import ../attempts { plain_weave_id }
import ../main { play }
import ../patterns
import ./loom { thread }

with scenarios, test_tabs

fn twill_blocks(width: Int, height: Int) -> BrowserTab {
  signed_in("admin").send(Server.patterns.load_samples())
  tab = joined("ann").open_tab("/")
  tab.resize(width, height)
  tab.click("Twill blocks")
  tab
}

// How many lines of the threading are wholly above the bar that has the outcome.
fn shafts_in_view(tab: BrowserTab, threads: Int) -> Int {
  bar = tab.bounding_box(css(".result"))
  tab.bounding_boxes(css(".threading button")).count(it => it.y + it.height <= bar.y) / threads
}

test "on a laptop, Twill blocks opens with its threading in view" {
  play(() => { expect shafts_in_view(twill_blocks(1366, 768), 16) == 4 })
}

fn are_buttons_covered(tab: BrowserTab, notice: Str) -> Bool {
  (buttons, notices) = (tab.bounding_boxes(css(".result button")), tab.bounding_boxes(css(notice)))
  expect buttons.size == 2 and not notices.is_empty()
  buttons.any(button => notices.any(it => it.overlaps(button)))
}

test "on a laptop, the notice after a miss covers neither Hint nor Hand in" {
  play(() => {
    tab = joined("ann").open_tab("/patterns/{plain_weave_id(signed_in("admin"))}")
    tab.resize(1366, 768)
    thread(tab, [1, 1, 1, 1, 1, 1])
    tab.click("Hand in")
    expect not are_buttons_covered(tab, ".toast")
  })
}

test "on a phone, Twill blocks opens with the lifts of all four shafts" {
  play(() => {
    expect not twill_blocks(390, 800).overflows_horizontally(css(".chart"))
  })
}
