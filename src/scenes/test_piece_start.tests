// An apprentice starts Trial, which fixes its grid and its terms.
import calls { Edit, Seen }
import tasks
import test_tabs { css }
import server/scenarios { kill, start, wait }
import ../../share/design { Design }
import ../../share/terms { Terms }
import ../helpers/accounts { invited, signed_in }
import ../helpers/steps { deadlines, move_to, published, starting }
import ../helpers/weaves { trial, trial_terms, twill, with_its_grid }
import ../main { play }
import ../patterns

with scenarios

test "only an apprentice can start, and only at an open test piece whose terms they saw" {
  play(() => {
    (admin, ann) = (signed_in("admin"), invited("ann"))
    id = admin.send(Server.patterns.add(trial()))
    expect ann.send(starting(id, trial_terms)) fails e and e.kind is :not_found
    move_to(admin, id, :closed)
    expect ann.send(starting(id, trial_terms)) fails e
      and e.message == "This test piece is closed, so it can't be started."
    move_to(admin, id, :open)
    expect admin.send(starting(id, trial_terms)) fails e and e.kind is :forbidden
    expect ann.send(starting(published(admin, twill()), trial_terms)) fails e
      and e.kind is :not_found
    longer = Terms { ..trial_terms, minutes: 60 }
    expect ann.send(starting(id, longer)) fails e and e.code == "changed_elsewhere"

    expect deadlines(admin, id).is_empty()
      and ann.send(Server.patterns.get(id)).design.cloth is none

    ann.send(starting(id, trial_terms))
    expect ann.send(Server.patterns.get(id)).design == with_its_grid(trial())
  })
}

test "a sitting is saved once, through crashes and starts from three devices at once" {
  play(() => {
    (admin, ann) = (signed_in("admin"), invited("ann"))
    id = published(admin, trial())
    _ = simulate(() => tasks.map_index(3, _ => ann.post_call(starting(id, trial_terms))))
    ann.send(starting(id, trial_terms))
    first = deadlines(admin, id)
    kill()
    start([])
    wait(each(1m, 1h))
    signed_in("ann").send(starting(id, trial_terms))
    expect first.size == 1 and deadlines(admin, id) == first
  })
}

test "a test piece that's been started can be renamed or copied, and nothing more" with test_tabs {
  play(() => {
    admin = signed_in("admin")
    id = published(admin, trial())
    seen = Seen.of(admin.send(Server.patterns.get(id)))
    invited("ann").send(starting(id, trial_terms))

    reason = "Someone has started this test piece"
    longer = trial(Terms { ..trial_terms, minutes: 60 })
    for changed in [Design { ..trial(), cloth: twill().cloth }, longer, trial(none)] {
      expect admin.send(Server.patterns.update(id, Edit.of(trial(), changed))) fails e
        and e.message.starts_with(reason)
    }

    expect admin.send(Server.patterns.set_stage(seen, :draft)) fails e
      and e.message.starts_with(reason)
    expect admin.send(Server.patterns.delete(seen)) fails e and e.message.starts_with(reason)

    tab = admin.open_tab("/patterns/{id}/edit")
    expect tab.has_text(css(".alert"), reason) and tab.is_disabled("Minutes")
    tab.type("Name", "Final")
    tab.click("Save")
    expect admin.send(Server.patterns.to_edit(id)).design == Design { ..trial(), title: "Final" }

    tab.click("More actions")
    expect tab.texts(css("[role=menuitem]")) == ["Make a copy"]
    tab.click("Make a copy")
    tab.click("Save as a draft")
    second = admin.send(Server.patterns.list())[1]
    expect second.stage is :draft and second.design.terms == trial_terms
    expect deadlines(admin, second.id).is_empty()
    tab.click("Edit")
    tab.type("Minutes", "60")
    tab.click("Save")
    expect tab.is_visible("6 shafts, 3 attempts, 60 minutes")
  })
}

test "of a start and a change that race, exactly one is saved" {
  play(() => {
    simulate(only: [], () => {
      (admin, ann) = (signed_in("admin"), invited("ann"))
      id = published(admin, trial())
      seen = Seen.of(admin.send(Server.patterns.get(id)))
      replies = tasks.map_index(2, i => {
        if i == 0 { return ann.post_call(starting(id, trial_terms)) }
        admin.post_call(Server.patterns.set_stage(seen, :draft))
      })

      expect replies.count(reply => reply.status() == 200) == 1
      expect deadlines(admin, id).is_empty()
        == (admin.send(Server.patterns.get(id)).stage is :draft)
    })
  })
}

test "an apprentice sees the name, note and terms, and the grid once they've confirmed a start"
    with test_tabs {
  play(() => {
    admin = signed_in("admin")
    id = published(admin, Design { ..trial(), brief: "Take your time." })
    tab = invited("ann").open_tab("/")
    expect tab.texts(css(".caption :is(h2, span)"))
      == ["Trial", "Test piece", "6 shafts, 3 attempts, 30 minutes"]
    expect tab.count(css(".swatch")) == 0 and not tab.screen().contains("threads")

    tab.click("Trial")
    expect tab.texts(css("hgroup p")) == ["6 shafts, 3 attempts, 30 minutes", "Take your time."]
    tab.click("Start")
    tab.click("Cancel")
    expect deadlines(admin, id).is_empty() and tab.count(css(".swatch, .squares")) == 0
    expect not tab.received_text().contains(`"columns":`)

    wait(1s)
    tab.click("Start")
    tab.click("Start now")
    expect tab.count(css(".target .square")) == 32 and tab.received_text().contains(`"columns":`)
    tab.click("Patterns")
    expect tab.is_visible("8 threads × 4 rows")
  })
}
