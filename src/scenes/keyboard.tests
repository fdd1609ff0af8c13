// Someone who ticks with the keyboard has to see which square they're on.
import test_tabs { BrowserTab, css }
import server/scenarios
import ../../share/cloth { Cloth }
import ../../share/design { Design }
import ../helpers/accounts { invited, signed_in }
import ../helpers/steps { published }
import ../main { play }

with scenarios, test_tabs

fn largest() -> Design {
  Design { title: "Satin", cloth: Cloth { columns: List.filled(16, List.filled(16, true)) } }
}

// These bars stay where they are while the page scrolls.
fn is_focus_covered(tab: BrowserTab) -> Bool {
  focused = tab.bounding_box(css(":focus"))
  tab.bounding_boxes(css(".shell > header, .shell nav, .result")).any(bar => bar.overlaps(focused))
}

test "in a narrow window, the arrows don't take the focus under the nav" {
  play(() => {
    tab = invited("ann").open_tab("/patterns/{published(signed_in("admin"), largest())}")
    tab.resize(390, 640)
    tab.focus("Raise shaft 1 in row 1")
    for _ in 0..6 {
      tab.press("down")
      expect not is_focus_covered(tab)
    }
  })
}

test "no bar covers the focus in any grid, going down or up, in a narrow window or a wide one" {
  set_time_limit(2m)
  play(() => {
    admin = signed_in("admin")
    (id, width) = (published(admin, largest()), each(390, 1280))
    (loom, designer) =
      (invited("ann").open_tab("/patterns/{id}"), admin.open_tab("/patterns/{id}/edit"))
    for (tab, square) in [
      (loom, "Thread 1 on shaft 1"),
      (loom, "Raise shaft 1 in row 1"),
      (designer, "Thread 1 on top in row 1"),
    ] {
      tab.resize(width, 360)
      tab.focus(square)
      for key in ["pagedown", "pageup"] {
        for _ in 0..4 {
          tab.press(key)
          expect not is_focus_covered(tab)
        }
      }
    }
  })
}
