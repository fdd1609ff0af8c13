// Plays a generated life of Trial on the server and on a plain model, and compares what each
// apprentice is told. The model follows NOTES.md, and calls none of the server's code.
import server/scenarios { kill, move_clock, start }
import ../../share/design { Stage }
import ../../share/grading { Grade }
import ../../share/setup { Setup }
import ../attempts
import ../classmates
import ../helpers/accounts { invited, signed_in }
import ../helpers/steps { handing_in, move_to, published, starting }
import ../helpers/weaves {
  trial, trial_lean, trial_miss, trial_on_seven, trial_on_six, trial_terms,
}
import ../main { play }
import ../pass_counts
import ../patterns
import ../sittings

with scenarios

type Apprentice = ann | bo

table Loom | grade: Grade {
  miss     | :no_match
  lean     | :extra_credit
  six      | :passed
  seven    | :passed
}

table Loom.setup(self) -> Setup {
  :miss  => trial_miss()
  :lean  => trial_lean()
  :six   => trial_on_six()
  :seven => trial_on_seven()
}

type Step =
  | start(Apprentice)
  | hand_in(Apprentice, Loom)
  | move_to(Stage)
  | let_a_quarter_hour_pass
  | crash

type Steps = List<Step> where it.size <= 24

// `minutes_left` is none until they start.
data Seat { minutes_left: Int? = none, looms: List<Loom> = [] }

fn Seat.has_passed(self) -> Bool { @looms.any(loom => loom.grade is not :no_match) }

table may_move(from: Stage, to: Stage, is_started: Bool) -> Bool {
  :released | :released | _    => true
  :released | _         | _    => false
  :closed   | :released | _    => true
  _         | :released | _    => false
  _         | :draft    | true => false
  _         | _         | _    => true
}

fn play_steps(steps: [Step]) {
  play(() => {
    (admin, clients) = (signed_in("admin"), Apprentice.all.map(it => invited(it.name)))
    id = published(admin, trial())
    var stage = Stage.open, seats = Apprentice.all.map(_ => Seat {})
    for step in steps {
      match step {
        :start(who) => {
          reply = clients[Int(who)].post_call(starting(id, trial_terms))
          expect (reply.status() == 200) == (stage is :open)
          edit seat = seats[Int(who)]
          if stage is :open and seat.minutes_left is none { seat.minutes_left = 30 }
        }
        :hand_in(who, loom) => {
          edit seat = seats[Int(who)]
          if stage is :open
              and (seat.minutes_left else 0) > 0
              and seat.looms.size < 3
              and loom is not :seven
              and seat.looms.last() != loom {
            expect clients[Int(who)].send(handing_in(id, trial(), loom.setup())).grade == loom.grade
            seat.looms.push(loom)
          } else {
            expect clients[Int(who)].send(handing_in(id, trial(), loom.setup())) fails e
              and e.kind == if stage is :draft { :not_found } else { :invalid }
          }
        }
        :move_to(next) => if may_move(stage, next, seats.any(it => it.minutes_left is not none)) {
          move_to(admin, id, next)
          stage = next
        } else {
          expect move_to(admin, id, next) fails e and e.kind is :invalid
        }
        :let_a_quarter_hour_pass => {
          move_clock(15m)
          for edit seat in seats { seat.minutes_left = seat.minutes_left.map(left => left - 15) }
        }
        :crash => {
          kill()
          start([])
        }
      }

      if stage is :draft { continue }
      passed = seats.count(seat => seat.has_passed())
      expect admin.send(Server.pass_counts.list()).map(it => it.passed) == [passed]
      for at, seat in seats {
        client = clients[at]
        expect client.send(Server.pass_counts.list()).map(it => it.passed)
          == if stage is :released { [passed] } else { [] }
        expect (client.send(Server.patterns.get(id)).design.cloth is not none)
          == (stage is :released or seat.minutes_left is not none)
        expect client.send(Server.sittings.at_pattern(id)).map(it => it.is_time_up)
          == if seat.minutes_left is some(left) { [left <= 0] } else { [] }
        expect client.send(Server.attempts.at_pattern(id)).map(it => it.verdict.grade)
          == seat.looms.map(loom => loom.grade)
        expect client.send(Server.classmates.solutions(id)).map(listed => not listed.is_empty())
          == if stage is :released and seat.has_passed() {
            some(seats[1 - at].has_passed())
          } else {
            none
          }
      }
    }
  })
}

test "a test piece agrees with a plain model" (steps: Steps) {
  set_time_limit(5m)
  play_steps(steps)
}

test "it agrees through a sitting that runs out of attempts, and one that runs out of time" {
  play_steps([
    :move_to(:draft),
    :start(:ann),
    :move_to(:open),
    :hand_in(:ann, :lean),
    :start(:ann),
    :move_to(:draft),
    :hand_in(:ann, :seven),
    :hand_in(:ann, :six),
    :let_a_quarter_hour_pass,
    :start(:ann),
    :start(:bo),
    :crash,
    :hand_in(:bo, :miss),
    :hand_in(:bo, :miss),
    :let_a_quarter_hour_pass,
    :hand_in(:ann, :lean),
    :hand_in(:bo, :six),
    :hand_in(:bo, :miss),
    :hand_in(:bo, :lean),
    :move_to(:released),
    :move_to(:closed),
    :move_to(:released),
    :move_to(:open),
  ])
}
