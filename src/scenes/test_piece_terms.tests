// An instructor makes a pattern a test piece, and sets its terms.
import calls { Edit, ExportCall }
import test_tabs { BrowserTab, css, role }
import server/scenarios { wait }
import ../../share/terms { Terms }
import ../helpers/accounts { invited, signed_in }
import ../helpers/steps { move_to, published }
import ../helpers/weaves { trial, trial_terms }
import ../main { play }
import ../patterns

with scenarios, test_tabs

fn save_terms(tab: BrowserTab, shafts: Int, attempts: Int, minutes: Int) {
  tab.type("Shafts", "{shafts}")
  tab.type(role(:field, "Attempts"), "{attempts}")
  tab.type("Minutes", "{minutes}")
  tab.click("Save")
  wait(1s)
}

test "a draft's terms have to be in range, and leave the loom enough shafts" {
  set_time_limit(2m)
  play(() => {
    admin = signed_in("admin")
    id = admin.send(Server.patterns.add(trial(none)))
    tab = admin.open_tab("/patterns/{id}/edit")
    tab.click("Test piece")
    for (shafts, attempts, minutes, reason) in [
      (3, 3, 30, "This grid needs 4 shafts"),
      (17, 3, 30, "Give from the pattern's fewest shafts to 16."),
      (6, 0, 30, "Give from 1 to 5 attempts."),
      (6, 6, 30, "Give from 1 to 5 attempts."),
      (6, 3, 4, "Give from 5 to 180 minutes."),
      (6, 3, 181, "Give from 5 to 180 minutes."),
    ] {
      save_terms(tab, shafts, attempts, minutes)
      expect tab.has_text(css("form"), reason)
      expect admin.send(Server.patterns.to_edit(id)).design == trial(none)
    }

    save_terms(tab, 4, 1, 5)
    expect tab.texts(css("h1 .badge")) == ["Test piece", "Draft"]
    expect tab.is_visible("4 shafts, 1 attempt, 5 minutes")

    tab.click("Edit")
    tab.click("Thread 1 on top in row 2")
    tab.click("Save")
    expect tab.has_text(css("form"), "This grid needs 5 shafts")
    expect admin.send(Server.patterns.to_edit(id)).design
      == trial(Terms { shafts: 4, attempts: 1, minutes: 5 })

    wait(1s)
    tab.click("Undo")
    tab.click("Test piece")
    tab.click("Save")
    expect admin.send(Server.patterns.to_edit(id)).design == trial(none)
  })
}

test "bad terms that are sent straight to the server are refused, and so are an apprentice's" {
  play(() => {
    admin = signed_in("admin")
    adding = Server.patterns.add(trial())
    for (field, good, bad) in [
      ("shafts", 6, 0),
      ("shafts", 6, 3),
      ("shafts", 6, 17),
      ("attempts", 3, 0),
      ("attempts", 3, 6),
      ("minutes", 30, 4),
      ("minutes", 30, 181),
    ] {
      body = adding.body.replace("\"{field}\":{good}", "\"{field}\":{bad}")
      expect admin.send(ExportCall { ..adding, body }) fails e and e.kind is :invalid
    }

    widest = trial(Terms { shafts: 16, attempts: 5, minutes: 180 })
    change = Server.patterns.update(admin.send(adding), Edit.of(trial(), widest))
    expect invited("ann").send(change) fails e and e.kind is :forbidden
    expect admin.send(change) == widest
  })
}

test "a published pattern's terms stay as they are until it's a draft again" {
  (was, now) = each(
    (trial(none), trial()),
    (trial(), trial(none)),
    (trial(), trial(Terms { ..trial_terms, minutes: 45 })),
  )
  play(() => {
    admin = signed_in("admin")
    id = published(admin, was)
    expect admin.open_tab("/patterns/{id}/edit").is_disabled("Test piece")
    change = Server.patterns.update(id, Edit.of(was, now))
    expect admin.send(change) fails e and e.message == "Only a draft's terms can be set or changed."
    move_to(admin, id, :draft)
    expect admin.send(change) == now
  })
}
