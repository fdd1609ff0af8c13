import test_tabs
import server/scenarios { anonymous }
import ./account { joined }
import ./main { play }

test "a new class has no patterns, and a visitor can't ask for them" with scenarios, test_tabs {
  play(() => {
    expect joined("ann").open_tab("/").is_visible("There are no patterns yet.")
    expect anonymous().send(Server.patterns.list()) fails e and e.kind is :signed_out
  })
}
