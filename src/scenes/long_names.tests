// Apprentices choose their own names, and nobody's may push other people's results out of sight.
import calls { Edit }
import test_tabs { BrowserTab, css }
import server/scenarios { TestClient }
import ../account { joined, signed_in }
import ../attempts { handing_in, lean_setup }
import ../main { play }
import ../patterns { published, twill }

with scenarios, test_tabs

fn with_widest_name(name: Str) -> TestClient {
  person = joined(name)
  _ = person.send(Server.account.rename(Edit.of(name, "W".repeat(100))))
  person
}

test "a long name doesn't cover the results in the class table" {
  play(() => {
    admin = signed_in("admin")
    _ = with_widest_name("ann").send(handing_in(published(admin, twill()), lean_setup()))
    tab = admin.open_tab("/class")
    tab.resize(each(390, 1280), 800)

    // The column of names stays in view as the rest scrolls, so it has to leave them room.
    expect tab.bounding_box(css("tbody tr > :first-child")).width
      < tab.bounding_box(css("main")).width / 2.0
  })
}
