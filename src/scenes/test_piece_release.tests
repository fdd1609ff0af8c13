// An instructor releases Trial.
import calls { Seen }
import test_tabs { css, role }
import server/scenarios { TestClient, anonymous, kill, start, wait }
import ../../share/cloth { Cloth }
import ../../share/design { Design, Stage }
import ../../share/setup { Setup }
import ../classmates
import ../helpers/accounts { invited, signed_in }
import ../helpers/screens { drawing, thread }
import ../helpers/steps { designs, handing_in, move_to, published, sat_trial, starting }
import ../helpers/weaves {
  four_shaft_terms, plain, trial, trial_lean, trial_miss, trial_on_six, trial_terms, twill,
}
import ../main { play }
import ../patterns

with scenarios, test_tabs

fn setups_seen_by(person: TestClient, pattern_id: Str) -> List<Setup>? {
  person.send(Server.classmates.solutions(pattern_id))?.map(it => it.setup)
}

test "classmates' setups stay shut until the release, and then open to those who passed" {
  play(() => {
    admin = signed_in("admin")
    id = published(admin, trial())
    (ann, bo, cy, di) = (
      sat_trial("ann", id, [trial_lean()]),
      sat_trial("bo", id, [trial_on_six()]),
      sat_trial("cy", id, [trial_miss()]),
      invited("di"),
    )
    (desk, tab) = (admin.open_tab("/patterns/{id}"), ann.open_tab("/patterns/{id}?tab=classmates"))
    shut = "Classmates' setups open when this test piece is released, to those who passed it."
    expect setups_seen_by(ann, id) is none and tab.is_visible(shut)
    expect not desk.is_visible("Release")

    desk.click("Close to attempts")
    wait(1s)
    desk.click("Release")
    desk.click("Cancel")
    wait(5s)
    expect setups_seen_by(ann, id) is none and tab.is_visible(shut)
    expect di.send(Server.patterns.get(id)).design.cloth is none
    expect di.open_tab("/patterns/{id}").is_visible("Closed, so it can't be started")

    desk.click("Release")
    desk.click("Release for good")
    wait(5s)
    expect desk.texts(css("h1 .badge")) == ["Test piece", "Released"]
    expect not desk.is_visible("Reopen") and tab.is_visible("bo's setup")
    expect [ann, bo, cy, di].map(it => setups_seen_by(it, id))
      == [some([trial_on_six()]), some([trial_lean()]), none, none]
  })
}

test "after the release, someone who never started can practice, but can't start or hand in" {
  play(() => {
    (admin, di) = (signed_in("admin"), invited("di"))
    id = published(admin, trial())
    for stage in [Stage.closed, Stage.released] { move_to(admin, id, stage) }
    expect di.send(starting(id, trial_terms)) fails e and e.kind is :invalid
    expect di.send(handing_in(id, trial(), trial_lean())) fails e and e.kind is :invalid

    tab = di.open_tab("/")
    expect tab.texts(css(".caption .badge")) == ["Released", "Test piece"]
    tab.click("Trial")
    expect drawing(tab, ".target .cloth", 8) == ["##..##..", ".##..##.", "..##..##", "#..##..#"]
    thread(tab, [1, 1])
    expect tab.count(css(".mark")) == 4
    tab.click("Hint")
    expect tab.has_text(css(".hint"), "Threads 1 and 2 share a shaft")
    for _ in 4..16 { tab.click("Add a shaft") }
    expect tab.is_visible("Closed, so this is only practice")
    expect not tab.is_visible(role(:button, "Start")) and not tab.is_visible("Hand in")
  })
}

test "neither an apprentice nor a visitor can release a test piece" {
  play(() => {
    admin = signed_in("admin")
    id = published(admin, trial())
    ann = sat_trial("ann", id, [trial_lean()])
    move_to(admin, id, :closed)
    releasing = Server.patterns.set_stage(Seen.of(admin.send(Server.patterns.get(id))), :released)
    expect ann.send(releasing) fails e and e.kind is :forbidden
    expect anonymous().send(releasing) fails e and e.kind is :signed_out
    admin.send(releasing)
  })
}

test "only a closed test piece can be released, and then it stays so, even after a restart" {
  play(() => {
    admin = signed_in("admin")
    (id, ordinary_id) = (published(admin, trial()), published(admin, twill()))
    for (refused_id, stage) in [(id, Stage.draft), (id, Stage.open), (ordinary_id, Stage.closed)] {
      move_to(admin, refused_id, stage)
      expect move_to(admin, refused_id, :released) fails e
        and e.message == "Only a test piece that's closed can be released."
    }

    for stage in [Stage.closed, Stage.released] { move_to(admin, id, stage) }
    if each(true, false) {
      kill()
      start([])
    }

    for stage in [Stage.draft, Stage.open, Stage.closed] {
      expect move_to(admin, id, stage) fails e
        and e.message == "This test piece has been released, so it can't be reopened or hidden."
    }

    tab = admin.open_tab("/patterns/{id}")
    tab.click("More actions")
    expect tab.texts(css("[role=menuitem]")) == ["Make a copy", "Delete this pattern"]
  })
}

test "a released test piece that nobody started keeps its terms, and can be redrawn and deleted" {
  play(() => {
    ida = invited("ida", :instructor)
    id = published(ida, plain(four_shaft_terms))
    for stage in [Stage.closed, Stage.released] { move_to(ida, id, stage) }
    tab = ida.open_tab("/patterns/{id}/edit")
    expect tab.is_disabled("Shafts")
    for label in ["Invert", "Save"] { tab.click(label) }
    expect designs(ida)
      == [Design { ..plain(four_shaft_terms), cloth: Cloth.drawn([".#.#", "#.#."]) }]
    expect tab.texts(css("h1 .badge")) == ["Test piece", "Released"]

    for label in ["More actions", "Delete this pattern", "Delete"] { tab.click(label) }
    expect designs(ida).is_empty() and tab.is_visible("There are no patterns yet.")
  })
}
