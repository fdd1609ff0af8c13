// Someone resets their password in the browser that has their unfinished work.
import test_server
import test_tabs { BrowserTab, TabStorageArea, css, open_tab }
import server/scenarios { anonymous, becomes_true, checkpoint, wait }
import ../account
import ../helpers/accounts { invited, mailed_code, sign_in_by_form, signed_in }
import ../helpers/screens { ticks }
import ../helpers/steps { published, starting }
import ../helpers/weaves { four_shaft_terms, plain, twill }
import ../main { play }
import ../reset

with scenarios, test_tabs

// Ann has a setup at Twill, another in a sitting of Plain, and an order for the cards.
fn ann_at_work() -> (BrowserTab, List<Text>) {
  admin = signed_in("admin")
  ids: List<Text> = [published(admin, twill()), published(admin, plain(four_shaft_terms))]
  invited("ann").send(starting(ids[1], four_shaft_terms))
  tab = open_tab("/")
  sign_in_by_form(tab, "ann", "a-password")
  tab.click("Most passed first")
  for at, id in ids {
    tab.visit("/patterns/{id}")
    tab.press_in("Thread {at + 1} on shaft 1", "enter")
  }

  (tab, ids)
}

// The first shaft's threading at each pattern, and then the order.
fn work_shown(tab: BrowserTab, ids: [Text]) -> List<Text> {
  threadings = ids.map(id => {
    tab.visit("/patterns/{id}")
    copy ticks(tab, ".threading", 4)[0]
  })

  tab.visit("/")
  threadings + tab.texts(css(".segmented [aria-pressed=true]"))
}

const anns_work: List<Text> = ["#...", ".#..", "Most passed first"]

// Changing a password on another device ends the session in this browser.
fn end_session(name: Str) {
  signed_in(name).send(Server.account.change_password("a-password", "a-forgotten-one"))
}

// Returns the link that's mailed.
fn ask_for_link(tab: BrowserTab, name: Str) -> Text {
  since = checkpoint()
  tab.type("Email", "{name}@example.com")
  tab.click("Send a link")
  "/reset#{mailed_code(name, since)}"
}

fn set_password_and_sign_in(tab: BrowserTab, name: Str) {
  tab.type("Password", "another-password")
  tab.click("Set password")
  tab.click("Sign in with it")
  sign_in_by_form(tab, name, "another-password")
}

test "a reset keeps Ann's setups and her order, whether or not her session had ended" {
  play(() => {
    (tab, ids) = ann_at_work()
    if each(true, false) {
      end_session("ann")
      tab.reload()
      tab.click("Forgot your password?")
    } else {
      tab.visit("/forgot-password")
    }

    tab.visit(ask_for_link(tab, "ann"))
    set_password_and_sign_in(tab, "ann")
    expect work_shown(tab, ids) == anns_work
  })
}

test "Ann's link signs Bo out, and she sees none of his work" {
  play(() => {
    (id, _, _) = (published(signed_in("admin"), twill()), invited("ann"), invited("bo"))
    tab = open_tab("/")
    sign_in_by_form(tab, "bo", "a-password")
    tab.click("Most passed first")
    tab.click("Twill")
    tab.press_in("Thread 1 on shaft 1", "enter")

    tab.visit("/forgot-password")
    tab.visit(ask_for_link(tab, "ann"))
    tab.type("Password", "another-password")
    if each(false, true) {
      tab.set_network(:lost_request(test_server.every_time), only: "is_signed_in")
    }

    tab.click("Set password")
    wait(1m)
    tab.set_network(:ok)
    tab.click("Sign in with it")
    tab.reload()
    sign_in_by_form(tab, "ann", "another-password")
    expect work_shown(tab, [id]) == ["....", "Oldest first"]
  })
}

type Session = goes_on | ends_under_the_page | ends_while_closed

// All that the device keeps for whoever is signed in.
fn kept(tab: BrowserTab) -> List<(Text, Text?)> {
  [TabStorageArea.local, TabStorageArea.unsent].flat_map(area => {
    tab.stored_keys(area).map(key => (copy key, tab.stored(area, key)))
  })
}

test "a reset leaves all that the device keeps for its owner, whatever became of their session" {
  set_time_limit(2m)
  play(() => {
    (ida, first_tab) = (invited("ida", :instructor), open_tab("/"))
    id = published(ida, twill())
    sign_in_by_form(first_tab, "ida", "a-password")
    first_tab.click("Most passed first")
    for (screen, square) in [
      ("?tab=loom", "Thread 1 on shaft 1"),
      ("/edit", "Thread 3 on top in row 1"),
    ] {
      first_tab.visit("/patterns/{id}{screen}")
      first_tab.press_in(square, "enter")
    }

    first_tab.click("Patterns")
    before = kept(first_tab)
    expect before.size == 3

    since = checkpoint()
    session = each(Session.goes_on, Session.ends_under_the_page, Session.ends_while_closed)
    if session is :ends_while_closed { first_tab.close() }
    if session is :ends_under_the_page | :ends_while_closed { end_session("ida") }
    anonymous().send(Server.reset.send_link("ida@example.com"))
    tab = open_tab("/reset#{mailed_code("ida", since)}")
    tab.type("Password", "another-password")
    tab.click("Set password")
    if session is :goes_on and each(true, false) {
      // Her first tab finds that the session has ended, and she signs in there first.
      expect becomes_true(1m, () => first_tab.is_visible("Your session has ended."))
      sign_in_by_form(first_tab, "ida", "another-password")
    }

    tab.click("Sign in with it")
    if tab.is_visible("Welcome") { sign_in_by_form(tab, "ida", "another-password") }
    expect kept(tab) == before
    tab.visit("/patterns/{id}/edit")
    expect ticks(tab, ".paper", 4)[0] == "####"
  })
}
