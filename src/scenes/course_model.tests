// Plays a generated course on the server and on a plain list of attempts, and compares what each
// person is told. The list follows NOTES.md, and calls none of the server's code.
import calls { Edit }
import server/scenarios { TestClient, kill, start }
import ../../share/grading { Grade }
import ../../share/setup { Setup }
import ../attempts
import ../classmates
import ../feedback
import ../helpers/accounts { id_of, invited, signed_in }
import ../helpers/steps { handing_in, move_to, published }
import ../helpers/weaves { twill, twill_lean, twill_other_miss, twill_renumbered, twill_wasteful }
import ../main { play }
import ../pass_counts { Breakdown, PassCount }
import ../people
import ../progress

with scenarios

type Apprentice = ann | bo
type Weave = twill | serge

// The miss has the fewest shafts, so it would win if it were taken for a pass.
table Loom   | grade: Grade  | shafts: Int {
  miss       | :no_match     | 1
  wasteful   | :passed       | 4
  lean       | :extra_credit | 3
  renumbered | :extra_credit | 3
}

fn Loom.setup(self) -> Setup {
  match self {
    :miss => twill_other_miss()
    :wasteful => twill_wasteful()
    :lean => twill_lean()
    :renumbered => twill_renumbered()
  }
}

table Words | text: Str {
  blank     | ""
  neat      | "Neat."
  again     | "Look again."
}

type Leave = disabled | promoted

type Step =
  | hand_in(Apprentice, Weave, Loom)
  | write_feedback(u8, Words)
  | close_or_reopen_serge
  | leave_and_return(Apprentice, Leave)
  | crash

type Steps = List<Step> where it.size <= 24

data Entry {
  apprentice: Apprentice,
  weave: Weave,
  number: Int,
  loom: Loom,
  note: Words = :blank,
  is_note_new: Bool = false,
}

fn tries(entries: [Entry], apprentice: Apprentice, weave: Weave) -> List<Entry> {
  entries.filter(it => it.apprentice == apprentice and it.weave == weave)
}

fn best_pass(own: [Entry]) -> Entry? {
  if own.first_where(it => it.loom.grade is :extra_credit) is some(entry) { return entry }
  own.first_where(it => it.loom.grade is :passed)
}

data Class {
  admin: TestClient,
  clients: List<TestClient>,
  ids: List<Text>,
  pattern_ids: List<Text>,
}

fn Class.expect_to_agree(self, entries: [Entry], apprentice: Apprentice, weave: Weave) {
  (client, id, pattern_id) =
    (@clients[Int(apprentice)], @ids[Int(apprentice)], @pattern_ids[Int(weave)])
  own = tries(entries, apprentice, weave)
  expect client.send(Server.attempts.at_pattern(pattern_id)).map(
    it => (
      it.number,
      it.verdict.grade,
      Text(it.feedback?.text else ""),
      it.feedback?.is_new == true,
    )
  ) == own.map(it => (it.number, it.loom.grade, Text(it.note.text), it.is_note_new))
  expect client.send(Server.attempts.last_setup(pattern_id)) == own.last()?.loom.setup()

  var results = List<(Int, Int, Grade, Bool, Bool)>()
  if own.last() is some(latest) {
    best = best_pass(own) else latest
    had_passed = best_pass(own[..best.number - 1]) is not none
    results.push(
      (own.size, best.number, best.loom.grade, had_passed, own.any(it => it.is_note_new))
    )
  }

  for reader in [copy client, copy @admin] {
    standings = reader.send(Server.progress.standings())
      .filter(it => it.apprentice_id == id and it.pattern_id == pattern_id)
    expect standings.map(
      it => (
        it.attempt_count,
        it.best_number,
        it.verdict.grade,
        it.follows_a_pass,
        it.has_new_feedback,
      )
    ) == results
  }

  // Of these looms, those with as many shafts group their threads alike.
  var opened = List<(Setup, Bool)>()
  if best_pass(tries(entries, if apprentice is :ann { :bo } else { :ann }, weave)) is some(theirs) {
    opened.push((theirs.loom.setup(), own.any(it => it.loom.shafts == theirs.loom.shafts)))
  }

  shown =
    client.send(Server.classmates.solutions(pattern_id))?.map(it => (it.setup, it.is_like_mine))
  expect shown == best_pass(own).map(_ => copy opened)
}

// `present` are the people in the class table.
fn Class.expect_counts(self, entries: [Entry], present: [Apprentice]) {
  counts = Weave.all.map(weave => {
    courses = present.map(it => tries(entries, it, weave))
    PassCount {
      pattern_id: @pattern_ids[Int(weave)],
      passed: courses.count(own => best_pass(own) is not none),
      class_size: present.size,
      breakdown: Breakdown {
        extra_credit: courses.count(own => best_pass(own)?.loom.grade == :extra_credit),
        still_trying: courses.count(own => not own.is_empty() and best_pass(own) is none),
      },
    }
  })

  expect @admin.send(Server.pass_counts.list()) == counts
  for apprentice in present {
    expect @clients[Int(apprentice)].send(Server.pass_counts.list())
      == counts.map(it => PassCount { ..it, breakdown: none })
  }
}

fn Leave.set(self, admin: TestClient, id: Str, is_away: Bool) {
  match self {
    :disabled => admin.send(Server.people.set_disabled(id, is_away))
    :promoted =>
      admin.send(Server.people.set_role(id, if is_away { :instructor } else { :apprentice }))
  }
}

fn play_course(steps: [Step]) {
  play(() => {
    admin = signed_in("admin")
    var class = Class {
      admin,
      clients: Apprentice.all.map(it => invited(it.name)),
      ids: Apprentice.all.map(it => id_of(admin, it.name)),
      pattern_ids: Weave.all.map(it => published(admin, twill(it.name))),
    }

    var entries = List<Entry>(), is_serge_open = true
    for step in steps {
      match step {
        :hand_in(apprentice, weave, loom) => {
          own = tries(entries, apprentice, weave)
          is_accepted = (weave is :twill or is_serge_open) and own.last()?.loom != loom
          (client, call) = (
            class.clients[Int(apprentice)],
            handing_in(class.pattern_ids[Int(weave)], twill(), loom.setup()),
          )
          if is_accepted {
            expect client.send(call).grade == loom.grade
            for edit entry in entries {
              if entry.apprentice == apprentice and entry.weave == weave {
                entry.is_note_new = false
              }
            }

            entries.push(Entry { apprentice, weave, number: own.size + 1, loom })
          } else {
            expect client.send(call) fails e and e.kind is :invalid
          }
        }
        :write_feedback(choice, words) => if not entries.is_empty() {
          edit entry = entries[Int(choice) % entries.size]
          change: Edit<feedback.FeedbackText> = Edit.of(Text(entry.note.text), Text(words.text))
          (pattern_id, id) = (class.pattern_ids[Int(entry.weave)], class.ids[Int(entry.apprentice)])
          _ = admin.send(Server.feedback.write(pattern_id, id, entry.number, change))
          if words != entry.note { entry.is_note_new = words is not :blank }
          entry.note = words
        }
        :close_or_reopen_serge => {
          is_serge_open = not is_serge_open
          move_to(
            admin,
            class.pattern_ids[Int(Weave.serge)],
            if is_serge_open { :open } else { :closed },
          )
        }
        :leave_and_return(apprentice, leave) => {
          leave.set(admin, class.ids[Int(apprentice)], is_away: true)
          class.expect_counts(entries, Apprentice.all.filter(it => it != apprentice))
          leave.set(admin, class.ids[Int(apprentice)], is_away: false)
          class.clients[Int(apprentice)] = signed_in(apprentice.name)
        }
        :crash => {
          kill()
          start([])
        }
      }

      class.expect_counts(entries, Apprentice.all)
      for apprentice in Apprentice.all {
        for weave in Weave.all { class.expect_to_agree(entries, apprentice, weave) }
      }
    }
  })
}

test "the server agrees with a plain list of attempts" (steps: Steps) {
  set_time_limit(5m)
  play_course(steps)
}

test "it agrees through a miss, a tie, a worse pass, a repeat, old feedback and a closed pattern" {
  play_course([
    :hand_in(:ann, :twill, :miss),
    :write_feedback(0, :neat),
    :hand_in(:bo, :twill, :wasteful),
    :hand_in(:ann, :twill, :wasteful),
    :hand_in(:ann, :twill, :lean),
    :hand_in(:ann, :twill, :lean),
    :hand_in(:ann, :twill, :renumbered),
    :write_feedback(0, :neat),
    :write_feedback(2, :again),
    :hand_in(:ann, :serge, :miss),
    :crash,
    :hand_in(:ann, :twill, :wasteful),
    :hand_in(:ann, :twill, :miss),
    :hand_in(:bo, :serge, :lean),
    :leave_and_return(:ann, :disabled),
    :leave_and_return(:bo, :promoted),
    :close_or_reopen_serge,
    :hand_in(:ann, :serge, :lean),
  ])
}
