// Someone who ticks with the keyboard has to see which square they're on.
import test_tabs { BrowserTab, css }
import server/scenarios
import ../../share/cloth { Cloth }
import ../../share/design { Design }
import ../account { joined, signed_in }
import ../main { play }
import ../patterns { published }

with scenarios, test_tabs

fn largest() -> Design {
  Design { title: "Satin", cloth: Cloth { columns: List.filled(16, List.filled(16, true)) } }
}

// These bars stay where they are while the page scrolls.
fn is_focus_covered(tab: BrowserTab) -> Bool {
  focused = tab.bounding_box(css(":focus"))
  tab.bounding_boxes(css(".shell > header, .shell nav, .result")).any(bar => bar.overlaps(focused))
}

test "in a narrow window, the arrows don't take the focus under the nav" {
  play(() => {
    tab = joined("ann").open_tab("/patterns/{published(signed_in("admin"), largest())}")
    tab.resize(390, 640)
    tab.focus("Raise shaft 1 in row 1")
    for _ in 0..6 {
      tab.press("down")
      expect not is_focus_covered(tab)
    }
  })
}
