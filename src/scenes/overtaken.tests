// A pattern is published or started while Ida has unsaved changes to its grid and its terms.
import calls { Seen }
import test_tabs { BrowserTab, css, role }
import server/scenarios { TestClient, wait }
import ../../share/cloth { Cloth }
import ../../share/design { Design }
import ../../share/terms { Terms }
import ../account { joined, signed_in }
import ../main { play }
import ../patterns { move_to, published, twill }
import ../sittings
import ./designer { designs, square }
import ./handing_in { short_terms }
import ./loom { ticks }

with scenarios, test_tabs

test "a redrawn grid and its raised shafts come back, to be saved as a new draft" {
  play(() => {
    (ida, ann, original) =
      (signed_in("admin"), joined("ann"), Design { ..twill(), terms: short_terms })
    id = published(ida, original)
    tab = ida.open_tab("/patterns/{id}")
    for label in ["Edit", "Repeat", square(3, 1), square(4, 1)] { tab.click(label) }
    ann.send(Server.sittings.start(id, Seen.of(short_terms)))
    sitting = ann.send(Server.sittings.at_pattern(id))
    wait(5s)
    tab.type("Shafts", "5")
    if each(true, false) {
      tab.reload()
    } else {
      tab.click("Class")
      tab.back()
    }

    tab.click("Save as a new draft")
    cloth = Cloth.drawn(["###.##.#", ".##..##.", "#.###.##", "##.###.#", ".##..##.", "#.###.##"])
    expect designs(ida)
      == [original, Design { ..original, cloth, terms: Terms { ..short_terms, shafts: 5 } }]
    expect ida.send(Server.patterns.list()).map(it => it.stage) == [:open, :draft]
    expect ann.send(Server.sittings.at_pattern(id)) == sitting
  })
}

test "a draft's unsaved grid comes back once it's published, and is saved without its new terms" {
  play(() => {
    ida = signed_in("admin")
    id = ida.send(Server.patterns.add(twill()))
    tab = ida.open_tab("/patterns/{id}")
    tab.resize(1366, 768)
    for label in ["Edit", square(3, 1), "Test piece"] { tab.click(label) }
    tab.type("Shafts", "6")
    for label in ["Patterns", "Twill", "Publish", "Edit"] { tab.click(label) }

    expect ticks(tab, ".paper", 4) == ["####", ".##.", "#.##"]
    for target in [css(".paper"), css(".alert", showing: "Only a draft's terms can change")] {
      box = tab.bounding_box(target)
      expect box.y >= 0.0 and box.y + box.height <= 768.0
    }

    tab.click("Save without the new terms")
    expect designs(ida) == [Design { ..twill(), cloth: Cloth.drawn(["####", ".##.", "#.##"]) }]
    expect ida.send(Server.patterns.get(id)).stage is :open
  })
}
