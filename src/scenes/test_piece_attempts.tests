// Apprentices hand in attempts at Trial, straight to the server.
import tasks
import server/scenarios { TestClient, kill, move_clock, start }
import ../../share/grading { Grade }
import ../../share/setup { Setup, setup_of }
import ../attempts
import ../helpers/accounts { invited, signed_in }
import ../helpers/steps { begin_trial, handing_in, move_to, published, starting, wait_until }
import ../helpers/weaves {
  trial, trial_lean, trial_miss, trial_on_seven, trial_on_six, trial_other_miss, trial_terms,
}
import ../main { play }
import ../sittings

with scenarios

// The grade, or the reason for the refusal.
fn answer(apprentice: TestClient, pattern_id: Str, setup: Setup) -> Text {
  verdict = apprentice.send(handing_in(pattern_id, trial(), setup)) catch error {
    return error.message
  }

  verdict.grade.label
}

fn grades(person: TestClient, pattern_id: Str) -> List<Grade> {
  person.send(Server.attempts.at_pattern(pattern_id)).map(it => it.verdict.grade)
}

const time_is_up = "Your time is up, so your sitting has ended."
const none_left = "You have no attempts left, so your sitting has ended."

test "a sitting lasts for its minutes, through a restart and a start from another device" {
  play(() => {
    (ann, id) = (invited("ann"), published(signed_in("admin"), trial()))
    expect answer(ann, id, trial_lean()) == "Start this test piece before you hand anything in."
    started = begin_trial(ann, id)
    kill()
    start([])
    wait_until(started + 10m)
    phone = signed_in("ann")
    phone.send(starting(id, trial_terms))
    expect phone.send(Server.sittings.at_pattern(id)).map(it => it.deadline) == [started + 30m]

    wait_until(started + 29m + 59s)
    expect answer(phone, id, trial_miss()) == "Doesn't match"
    wait_until(started + 30m)
    expect answer(ann, id, trial_lean()) == time_is_up
    expect grades(ann, id) == [:no_match]
  })
}

test "too many shafts or a repeat is refused, and costs no attempt" {
  play(() => {
    (ann, id) = (invited("ann"), published(signed_in("admin"), trial()))
    ann.send(starting(id, trial_terms))
    expect [
      trial_on_seven(), trial_miss(), trial_miss(), trial_on_six(), trial_lean(), trial_on_six(),
    ].map(setup => answer(ann, id, setup))
      == [
        "That setup uses 7 shafts, and this test piece's loom has 6.",
        "Doesn't match",
        "You've already handed in this setup, as attempt 1.",
        "Passed",
        "Extra credit",
        none_left,
      ]
    expect grades(ann, id) == [:no_match, :passed, :extra_credit]
  })
}

test "an empty shaft isn't counted against the terms, whatever the others' numbers" {
  play(() => {
    (ann, id) = (invited("ann"), published(signed_in("admin"), trial()))
    ann.send(starting(id, trial_terms))
    far_end = setup_of("56785678", ["....##..", ".....##.", "......##", "....#..#"])
    expect answer(ann, id, far_end) == "Extra credit"
  })
}

test "of two passes that race for the last attempt, exactly one is accepted" {
  play(() => {
    simulate(only: [], () => {
      (bo, id) = (invited("bo"), published(signed_in("admin"), trial()))
      bo.send(starting(id, trial_terms))
      for setup in [trial_miss(), trial_other_miss()] {
        _ = bo.send(handing_in(id, trial(), setup))
      }

      (devices, setups) = ([copy bo, signed_in("bo")], [trial_on_six(), trial_lean()])
      answers = tasks.map_index(2, i => answer(devices[i], id, setups[i]))
      expect answers == ["Passed", none_left] or answers == [none_left, "Extra credit"]
      expect grades(bo, id).size == 3
    })
  })
}

test "after three misses, no place is kept for a pass" {
  play(() => {
    (cy, id) = (invited("cy"), published(signed_in("admin"), trial()))
    cy.send(starting(id, trial_terms))
    for setup in [trial_miss(), trial_other_miss(), trial_miss()] {
      _ = cy.send(handing_in(id, trial(), setup))
    }

    expect answer(cy, id, each(trial_on_six(), trial_lean())) == none_left
  })
}

test "closing stops starts and hand-ins, while the clocks run on" {
  play(() => {
    (admin, ann, bo) = (signed_in("admin"), invited("ann"), invited("bo"))
    id = published(admin, trial())
    started = begin_trial(ann, id)
    wait_until(started + 5m)
    move_to(admin, id, :closed)
    expect answer(ann, id, trial_lean()) == "This pattern is closed, so it takes no more attempts."
    expect bo.send(starting(id, trial_terms)) fails e and e.kind is :invalid

    wait_until(started + 20m)
    move_to(admin, id, :open)
    bo_started = begin_trial(bo, id)
    expect answer(ann, id, trial_miss()) == "Doesn't match"
    wait_until(started + 30m)
    expect answer(ann, id, trial_lean()) == time_is_up
    wait_until(bo_started + 29m + 59s)
    expect answer(bo, id, trial_on_six()) == "Passed"
    wait_until(bo_started + 30m)
    expect answer(bo, id, trial_lean()) == time_is_up
  })
}

test "if the server's clock is set back, no attempt is dated before its sitting" {
  play(() => {
    (ann, id) = (invited("ann"), published(signed_in("admin"), trial()))
    started = begin_trial(ann, id)
    move_clock(-5m)
    expect answer(ann, id, trial_lean()).starts_with("The server's clock has gone back")
    wait_until(started + 1s)
    expect answer(ann, id, trial_lean()) == "Extra credit"
  })
}
