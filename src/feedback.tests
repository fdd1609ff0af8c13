import test_tabs { css }
import server/backend { fake_user }
import server/scenarios { TestClient, becomes_true, kill, start }
import ../share/grading { judge }
import ./attempts
import ./helpers/accounts { id_of, invited, signed_in }
import ./helpers/steps { handing_in, plain_weave_id, published }
import ./helpers/weaves { plain_weave, plain_weave_on, twill, twill_lean, twill_miss }
import ./main { play }
import ./progress
import ./state { Attempt, Pattern }

with scenarios, test_tabs

test "feedback shows above an apprentice's loom until their next attempt, and then stays with it" {
  play(() => {
    (ida, ann) = (invited("ida", :instructor), invited("ann"))
    id = published(ida, twill())
    _ = ann.send(handing_in(id, twill(), twill_miss()))
    address = "/patterns/{id}/attempts/{id_of(ida, "ann")}/1"
    (desk, loom) = (ida.open_tab(address), ann.open_tab("/patterns/{id}"))
    desk.type("Feedback for ann", "Look at thread 4.")
    desk.click("Save feedback")
    expect becomes_true(
      5s,
      () => loom.texts(css(".note p")) == ["ida on attempt 1", "Look at thread 4."],
    )

    _ = ann.send(handing_in(id, twill(), twill_lean()))
    expect becomes_true(5s, () => loom.count(css(".note")) == 0)
    loom.visit(address)
    expect loom.is_visible("Look at thread 4.") and not loom.is_visible("Save feedback")

    desk.type("Feedback for ann", " ")
    desk.click("Save feedback")
    expect becomes_true(5s, () => loom.count(css(".note")) == 0)
  })
}

// The notes above an apprentice's loom at Plain weave. Her card has a badge just if there are any.
fn new_notes(apprentice: TestClient) -> List<Text> {
  tab = apprentice.open_tab("/")
  has_badge = tab.texts(css(".standing > *")).has("Feedback")
  tab.click("Plain weave")
  notes = tab.texts(css(".note p"))
  tab.close()
  expect has_badge == not notes.is_empty()
  notes
}

test "notes on any attempts are new until the next is accepted, and again once they're changed" {
  play(() => {
    (admin, ann) = (signed_in("admin"), invited("ann"))
    (id, ann_id) = (plain_weave_id(admin), id_of(admin, "ann"))
    for threading in ["111111", "222222"] {
      _ = ann.send(handing_in(id, plain_weave(), plain_weave_on(threading)))
    }

    expect new_notes(ann).is_empty()

    _ = admin.send(Server.feedback.write(id, ann_id, 2, Edit.of("", "Second.")))
    _ = admin.send(Server.feedback.write(id, ann_id, 1, Edit.of("", "First.")))
    both: List<Text> = ["Admin on attempt 1", "First.", "Admin on attempt 2", "Second."]
    expect new_notes(ann) == both
    kill()
    start([])
    expect new_notes(ann) == both
    expect ann.send(handing_in(id, plain_weave(), plain_weave_on("222222"))) fails _
    expect new_notes(ann) == both

    _ = ann.send(handing_in(id, plain_weave(), plain_weave_on("333333")))
    expect new_notes(ann).is_empty()
    expect ann.open_tab("/attempts").texts(css("tbody td:last-child")) == ["", "Second.", "First."]

    _ = admin.send(Server.feedback.write(id, ann_id, 2, Edit.of("Second.", "Second.")))
    _ = admin.send(Server.feedback.write(id, ann_id, 1, Edit.of("First.", "Look again.")))
    expect new_notes(ann) == ["Admin on attempt 1", "Look again."]
  })
}

test "a note from an earlier release is new only while its attempt is the latest" {
  var db = State {}
  db.patterns.insert("twill", Pattern { design: twill(), stage: :open })
  (ann, setup) = (fake_user("ann"), twill_miss())
  attempt = Attempt { setup, verdict: judge(setup, twill().cloth), handed_in: Moment.epoch() }
  for number in 1..=3 {
    db.attempts.insert(("twill", "ann", number), Private("ann", attempt))
    if number < 3 {
      db.feedback.put(("twill", "ann", number), Private("ann", Feedback {
        text: "Old.",
        author_id: "ida",
      }))
    }

    new = attempts.all(ann, db).filter(it => it.feedback?.is_new == true).map(it => it.number)
    expect new == if number < 3 { [number] } else { [] }
    expect progress.standings(ann, db)[0].has_new_feedback == (number < 3)
  }
}

test "one instructor's feedback doesn't overwrite another's, and an apprentice can't write any" {
  play(() => {
    (admin, ida, ann) = (signed_in("admin"), invited("ida", :instructor), invited("ann"))
    (id, ann_id) = (published(ida, twill()), id_of(ida, "ann"))
    writing = Server.feedback.write(id, ann_id, 1, Edit.of("", "Good start."))
    expect ida.send(writing) fails e and e.message == "There's no such attempt."

    _ = ann.send(handing_in(id, twill(), twill_miss()))
    expect ann.send(writing) fails e and e.kind is :forbidden
    _ = admin.send(Server.feedback.write(id, ann_id, 1, Edit.of("", "See me.")))
    expect ida.send(writing) fails e and e.code == "changed_elsewhere"
    expect ann.send(Server.attempts.at_pattern(id))[0].feedback?.text == "See me."
  })
}
