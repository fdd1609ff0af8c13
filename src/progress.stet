// How far each apprentice has got with each pattern.
import server/backend { User }
import ../share/grading { Verdict }
import ./attempts { Summary, is_in_order }
import ./promises { is_best_pass, is_latest, is_saved_pass, may_open, saved_attempt }
import ./state { AttemptKey, State }

// One apprentice's attempts at one pattern, summed up. `verdict` and `follows_a_pass` are those of
// attempt `best_number`. A test piece's never follows a pass, since passing one opens nothing.
pub data Standing {
  pattern_id: Text,
  apprentice_id: Text,
  attempt_count: Int,
  best_number: Int,
  verdict: Verdict,
  follows_a_pass: Bool,
  is_test_piece: Bool,
  has_new_feedback: Bool,  // on any of these attempts
}

spec fn Standing.key(self) -> AttemptKey { (@pattern_id, @apprentice_id, @best_number) }

spec fn Standing.covers(self, key: AttemptKey) -> Bool {
  key.0 == @pattern_id and key.1 == @apprentice_id
}

// An apprentice's result is their best pass. If they have none, it's their latest attempt.
spec fn Standing.is_the_result(self, db: State) -> Bool {
  has_no_pass = every key: AttemptKey { not (@covers(key) and is_saved_pass(db, key)) }
  saved_attempt(db, @key())?.verdict == @verdict
    and (is_best_pass(db, @key()) or (has_no_pass and is_latest(db, @key())))
}

// An apprentice gets their own, and an instructor gets everyone's.
export query standings(user: User, db: State) -> List<Standing> {
  claim succeeds and every it in result { may_open(user, it.key()) }
  claim if succeeds and db.is_valid() {
    every it in result { it.is_the_result(db) }
  }

  claim if succeeds and db.is_valid() {
    every it in result {
      it.is_test_piece == (db.patterns.row(it.pattern_id)?.design.terms is not none)
        and it.follows_a_pass
          == (not it.is_test_piece and any key: AttemptKey {
            it.covers(key) and key.2 < it.best_number and is_saved_pass(db, key)
          })
    }
  }

  // Whoever has tried a pattern has one result for it.
  claim if succeeds { result.all_distinct(it => (it.pattern_id, it.apprentice_id)) }
  claim if succeeds and db.is_valid() {
    every key: AttemptKey {
      if may_open(user, key) and saved_attempt(db, key) is not none {
        any it in result { it.covers(key) }
      }
    }
  }

  listed = attempts.all(user, db)
  proof runs_are_whole(listed)
  runs = listed.chunks_by(square_of)
  prove every run in runs {
    every item in listed {
      if square_of(item) == square_of(run[0]) { run.has(item) }
    }
  }

  results = runs.map(run => standing(run, has_terms(db, run[0].pattern_id)))
  prove every at, it in results { it.sums_up(runs[at]) }
  prove every at, it in results { it.covers(runs[at][0].key()) and may_open(user, it.key()) }
  prove if db.is_valid() {
    every at, it in results {
      every key: AttemptKey {
        if it.covers(key) and saved_attempt(db, key) is some(saved) {
          any item in runs[at] { item.key() == key and item.verdict == saved.verdict }
        }
      }
    }
  }

  results
}

// Whatever is handed in later, nobody's result stops being a pass, or takes more shafts.
pub proof fn a_result_never_drops(user: User, before: State, after: State) {
  require before.is_valid() and after.is_valid()

  // `State.rules` keeps this true.
  require every key: AttemptKey {
    saved_attempt(before, key) is none or saved_attempt(after, key) == saved_attempt(before, key)
  }

  claim if standings(user, before) returns earlier and standings(user, after) returns later {
    every was in earlier {
      was.verdict.grade is :no_match or any now in later {
        now.covers(was.key())
          and now.verdict.grade is not :no_match
          and now.verdict.shafts <= was.verdict.shafts
      }
    }
  }
}

// Its place in the class table.
fn square_of(attempt: Summary) -> (Str, Str) { (attempt.pattern_id[..], attempt.apprentice_id[..]) }

// Since the list is in order, no square's attempts are split between two runs.
proof fn runs_are_whole(listed: [Summary]) {
  require is_in_order(listed)

  spec runs = listed.chunks_by(square_of)
  claim every run in runs { is_in_order(run) }
  claim every run in runs {
    every item in run { listed.has(item) and square_of(item) == square_of(run[0]) }
  }

  claim every item in listed {
    any run in runs { run.has(item) }
  }

  claim every later in 0..runs.size {
    every earlier in 0..later { square_of(runs[earlier][0]) < square_of(runs[later][0]) }
  }

  if runs.first() is some(first) {
    rest = listed[first.size..]
    runs_are_whole(rest)
    prove identical(runs[1..], rest.chunks_by(square_of))
    prove if rest.size > 0 { square_of(listed[0]) < square_of(rest[0]) }
    prove every item in rest { square_of(listed[0]) < square_of(item) }
    prove every run in rest.chunks_by(square_of) { square_of(listed[0]) < square_of(run[0]) }
  }
}

// `is_the_result`, in terms of a list of one apprentice's attempts at one pattern.
spec fn Standing.sums_up(self, run: [Summary]) -> Bool {
  (any item in run { item.key() == @key() and item.verdict == @verdict }) and every rival in run {
    if @verdict.grade is :no_match {
      rival.verdict.grade is :no_match and rival.number <= @best_number
    } else if rival.verdict.grade is not :no_match {
      (@verdict.shafts, @best_number) <= (rival.verdict.shafts, rival.number)
    }
  }
}

fn has_terms(db: State, pattern_id: Text) -> Bool {
  db.patterns.get(pattern_id)?.design.terms is not none
}

// `run` has at least one attempt, and the oldest is first.
fn standing(run: [Summary], is_test_piece: Bool) -> Standing {
  claim if is_in_order(run) and run.all(it => square_of(it) == square_of(run[0])) {
    result.sums_up(run)
  }

  claim result.follows_a_pass
    == (not is_test_piece and any item in run {
      item.number < result.best_number and item.verdict.grade is not :no_match
    })

  latest = run[run.size - 1]

  // Until there's a pass, the latest attempt says most about where someone is stuck.
  passes = run.filter(it => it.verdict.grade.is_pass())
  best = passes.min_by(it => it.verdict.shafts) else latest
  Standing {
    pattern_id: latest.pattern_id,
    apprentice_id: latest.apprentice_id,
    attempt_count: run.size,
    best_number: best.number,
    verdict: best.verdict,
    follows_a_pass: not is_test_piece and passes.any(pass => pass.number < best.number),
    is_test_piece,
    has_new_feedback: run.any(it => it.feedback?.is_new == true),
  }
}
