// Ann presses Hand in, and the server may be slow or out of reach.
import test_server
import test_tabs { BrowserTab, css }
import server/scenarios { TestClient, becomes_true, kill, move_clock, set_disk_fault, start, wait }
import ../../share/grading { Grade }
import ../../share/setup { setup_of }
import ../../share/terms { Terms }
import ../attempts
import ../helpers/accounts { invited, signed_in }
import ../helpers/screens { raise, set_up_plain_miss, set_up_plain_pass, ticks }
import ../helpers/steps { deadlines, handing_in, move_to, published, starting, wait_until }
import ../helpers/weaves { four_shaft_terms, plain, twill }
import ../main { play }

with scenarios, test_tabs

fn results(person: TestClient, pattern_id: Str) -> List<(Grade, Int)> {
  listed = person.send(Server.attempts.at_pattern(pattern_id))
  listed.map(it => (it.verdict.grade, Int(it.verdict.wrong_crossings)))
}

test "Hand in waits for the server, and a lift that's mended meanwhile takes another press" {
  play(() => {
    (ann, id) = (invited("ann"), published(signed_in("admin"), plain(four_shaft_terms)))
    tab = ann.open_tab("/patterns/{id}")
    for label in ["Start", "Start now"] { tab.click(label) }
    set_up_plain_miss(tab)
    tab.set_network(:offline)
    tab.click("Hand in")
    expect tab.is_disabled("Handing in…")
    raise(tab, 2, [2])
    expect tab.is_disabled("Handing in…") and not tab.is_visible("Hand in")

    tab.set_network(:ok)
    expect becomes_true(20s, () => tab.is_visible("Back to the loom"))
    tab.click("Back to the loom")
    expect results(ann, id) == [(:no_match, 2)] and tab.is_visible("2 attempts left")
    expect ticks(tab, ".lift_plan", 4) == ["#...", ".#.."]
    tab.click("Hand in")
    expect results(ann, id) == [(:no_match, 2), (:extra_credit, 0)]
  })
}

test "a hand-in that's refused after an outage is explained, and can be made again" {
  play(() => {
    (admin, ann) = (signed_in("admin"), invited("ann"))
    id = published(admin, plain())
    tab = ann.open_tab("/patterns/{id}")
    set_up_plain_miss(tab)
    tab.set_network(:offline)
    tab.click("Hand in")
    expect tab.is_disabled("Handing in…")
    move_to(admin, id, :closed)

    tab.set_network(:ok)
    refusal = "This pattern is closed, so it takes no more attempts."
    expect becomes_true(20s, () => tab.is_visible(refusal))
    expect results(ann, id).is_empty() and ticks(tab, ".lift_plan", 4) == ["#...", "...."]
    expect ticks(tab, ".threading", 4) == ["#.#.", ".#.#", "....", "...."]
    move_to(admin, id, :open)
    expect becomes_true(5s, () => tab.is_visible("Hand in")) and tab.is_enabled("Hand in")
  })
}

test "a hand-in that's still waiting when the time is up is refused, and its setup stays" {
  set_time_limit(2m)
  play(() => {
    (admin, ann) = (signed_in("admin"), invited("ann"))
    terms = Terms { ..four_shaft_terms, minutes: 5 }
    id = published(admin, plain(terms))
    ann.send(starting(id, terms))
    move_clock(4m)
    (tab, deadline) = (ann.open_tab("/patterns/{id}"), deadlines(ann, id)[0])
    set_up_plain_pass(tab)
    tab.set_network(:offline)
    wait_until(deadline - 10s)
    tab.click("Hand in")
    wait_until(deadline + 10s)
    expect tab.is_visible("Your sitting has ended") and tab.is_disabled("Handing in…")

    tab.set_network(:ok)
    expect becomes_true(20s, () => tab.is_visible("Your time is up, so your sitting has ended."))
    expect tab.is_disabled("Hand in") and results(ann, id).is_empty()
    expect ticks(tab, ".threading", 4) == ["#.#.", ".#.#", "....", "...."]
    expect ticks(tab, ".lift_plan", 4) == ["#...", ".#.."]
    expect admin.open_tab("/class").texts(css("tbody td:last-child")) == ["Nothing handed in"]
  })
}

test "a server that answers but can't save isn't asked for ever" {
  play(() => {
    tab = invited("ann").open_tab("/patterns/{published(signed_in("admin"), plain())}")
    set_up_plain_miss(tab)
    set_disk_fault(:full)
    tab.click("Hand in")
    wait(1m)
    expect tab.screen().contains("no room to save") and tab.is_enabled("Hand in")
  })
}

test "a press counts, however soon it follows the last" {
  play(() => {
    (ann, id) = (invited("ann"), published(signed_in("admin"), plain()))
    tab = ann.open_tab("/patterns/{id}")
    set_up_plain_miss(tab)
    for label in ["Hand in", "Raise shaft 2 in row 2", "Hand in"] { tab.press_in(label, "enter") }
    expect results(ann, id) == [(:no_match, 2), (:extra_credit, 0)]
  })
}

test "the news of a pass isn't told again on coming back to the loom" {
  play(() => {
    tab = invited("ann").open_tab("/patterns/{published(signed_in("admin"), plain())}")
    set_up_plain_pass(tab)
    for label in ["Hand in", "See classmates' setups"] { tab.click(label) }
    tab.press_in("Loom", "enter")
    expect tab.count(css("dialog")) == 0 and tab.is_focused("Loom") and tab.is_disabled("Handed in")
  })
}

test "a pass counts if Ann presses Patterns before the reply, and opens no dialog afterward" {
  play(() => {
    (admin, ann) = (signed_in("admin"), invited("ann"))
    (id, _) = (published(admin, plain()), published(admin, twill()))
    tab = ann.open_tab("/patterns/{id}")
    set_up_plain_pass(tab)
    tab.set_network(:late_reply(5s))
    for label in ["Hand in", "Patterns"] { tab.click(label) }
    expect tab.is_disabled("Handing in…")  // The link waits for the reply.
    standings = css(".standing > :first-child")
    expect becomes_true(20s, () => tab.texts(standings) == ["Extra credit", "Not handed in"])
    expect results(ann, id) == [(:extra_credit, 0)]

    tab.click("Twill")
    expect tab.is_disabled("Hand in") and tab.count(css("dialog")) == 0
    for label in ["Patterns", "Plain"] { tab.click(label) }
    expect tab.is_disabled("Handed in") and tab.count(css("dialog")) == 0
  })
}

type Trouble = offline | server_down | lost_replies
type Step = move_thread | undo | look_at_attempts | wait_a_minute

// These setups differ only in the first thread's shaft, so that number stands for the setup.
fn on_the_loom(tab: BrowserTab) -> Int {
  1 + (ticks(tab, ".threading", 4).find_where(line => line[0] == '#') else panic("it's threaded"))
}

fn handed_in(ann: TestClient, id: Str) -> List<Int> {
  ann.send(Server.attempts.at_pattern(id)).map(it => {
    setup = ann.send(Server.attempts.get(id, it.apprentice_id, it.number)).setup
    1 + (setup.threading[0] else panic("it's threaded"))
  })
}

// Ann has one attempt, and changes her loom. From then on she presses Hand in whenever she can.
fn play_trouble(trouble: Trouble, terms: Terms?, steps: [Step]) {
  play(() => {
    (ann, id) = (invited("ann"), published(signed_in("admin"), plain(terms)))
    if terms is some(given) { ann.send(starting(id, given)) }
    first = setup_of("1111", ["....", "...."])
    _ = ann.send(handing_in(id, plain(), first))
    tab = ann.open_tab("/patterns/{id}")
    tab.press_in("Thread 1 on shaft 2", "enter")

    match trouble {
      :offline => tab.set_network(:offline)
      :server_down => kill()
      :lost_replies => tab.set_network(:lost_reply(test_server.every_time), only: "/_calls/")
    }

    tab.press_in("Hand in", "enter")
    var pressed: List<Int> = [1, 2]
    for step in steps {
      match step {
        :move_thread => tab.press_in("Thread 1 on shaft {on_the_loom(tab) % 4 + 1}", "enter")
        :undo => if tab.is_enabled("Undo") { tab.press_in("Undo", "enter") }
        :look_at_attempts => for name in ["Attempts (1)", "Loom"] { tab.press_in(name, "enter") }
        :wait_a_minute => wait(1m)
      }

      if tab.count(css(".result .primary:enabled")) == 1 {
        tab.press_in("Hand in", "enter")
        pressed.push(on_the_loom(tab))
      }
    }

    left_on_the_loom = on_the_loom(tab)
    is_waiting = tab.texts(css(".result button:disabled")) == ["Handing in…"]
    if trouble is :server_down { start([]) } else { tab.set_network(:ok) }
    wait(30s)
    expect handed_in(ann, id) == pressed and is_waiting
    expect on_the_loom(tab) == left_on_the_loom
    expect tab.is_visible("Hand in") == (left_on_the_loom != pressed.last())
    expect tab.is_visible("Back to the loom") == (terms is not none)
    expect tab.texts(css("#notices")).all(it => it.contains("was saved after all"))
  })
}

type Steps = List<Step> where it.size <= 5

test "each press is handed in once, and the loom stays as it was left" (
  trouble: Trouble,
  is_test_piece: Bool,
  steps: Steps,
) {
  set_time_limit(5m)
  play_trouble(trouble, if is_test_piece { four_shaft_terms } else { none }, steps)
}

test "that holds through a long wait, and if the loom is put back to the last attempt" {
  set_time_limit(2m)
  trouble = each(Trouble.offline, Trouble.server_down, Trouble.lost_replies)
  play_trouble(trouble, four_shaft_terms, [
    :undo, :wait_a_minute, :look_at_attempts, :wait_a_minute,
  ])
}
