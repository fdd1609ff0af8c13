import test_tabs { css }
import server/scenarios { becomes_true }
import ./account { joined, signed_in }
import ./attempts { handing_in, lean_setup, wrong_setup }
import ./main { play }
import ./patterns { published, twill }
import ./people { id_of, invited }

with scenarios, test_tabs

test "feedback shows above an apprentice's loom until their next attempt, and then stays with it" {
  play(() => {
    ((ida, _), ann) = (invited("ida", :instructor), joined("ann"))
    id = published(ida, twill())
    _ = ann.send(handing_in(id, wrong_setup()))
    address = "/patterns/{id}/attempts/{id_of(ida, "ann")}/1"
    (desk, loom) = (ida.open_tab(address), ann.open_tab("/patterns/{id}"))
    desk.type("Feedback for ann", "Look at thread 4.")
    desk.click("Save feedback")
    expect becomes_true(
      5s,
      () => loom.texts(css(".note p")) == ["ida on attempt 1", "Look at thread 4."],
    )

    _ = ann.send(handing_in(id, lean_setup()))
    expect becomes_true(5s, () => loom.count(css(".note")) == 0)
    loom.visit(address)
    expect loom.is_visible("Look at thread 4.") and not loom.is_visible("Save feedback")

    desk.type("Feedback for ann", " ")
    desk.click("Save feedback")
    expect becomes_true(5s, () => loom.count(css(".note")) == 0)
  })
}

test "one instructor's feedback doesn't overwrite another's, and an apprentice can't write any" {
  play(() => {
    (admin, (ida, _), ann) = (signed_in("admin"), invited("ida", :instructor), joined("ann"))
    (id, ann_id) = (published(ida, twill()), id_of(ida, "ann"))
    writing = Server.feedback.write(id, ann_id, 1, Edit.of("", "Good start."))
    expect ida.send(writing) fails e and e.message == "There's no such attempt."

    _ = ann.send(handing_in(id, wrong_setup()))
    expect ann.send(writing) fails e and e.kind is :forbidden
    _ = admin.send(Server.feedback.write(id, ann_id, 1, Edit.of("", "See me.")))
    expect ida.send(writing) fails e and e.code == "changed_elsewhere"
    expect ann.send(Server.attempts.at_pattern(id))[0].feedback?.text == "See me."
  })
}
