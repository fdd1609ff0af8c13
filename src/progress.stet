// How far each apprentice has got with each pattern.
import server/backend { User }
import ../share/grading { Verdict }
import ./attempts { Summary }
import ./state { State }

// One apprentice's attempts at one pattern, summed up. `verdict` is that of attempt `best_number`.
pub data Standing {
  pattern_id: Text,
  apprentice_id: Text,
  attempt_count: Int,
  best_number: Int,
  verdict: Verdict,
  has_new_feedback: Bool,  // There's some on their latest attempt.
}

// An apprentice gets their own, and an instructor gets everyone's.
export query standings(user: User, db: State) -> List<Standing> {
  listed = attempts.all(user, db)
  listed.chunks_by(it => (it.pattern_id[..], it.apprentice_id[..])).map(standing)
}

// `run` has at least one attempt, and the oldest is first.
fn standing(run: [Summary]) -> Standing {
  latest = run[run.size - 1]

  // Until there's a pass, the latest attempt says most about where someone is stuck.
  passes = run.filter(it => it.verdict.grade.is_pass())
  best = passes.min_by(it => it.verdict.shafts) else latest
  Standing {
    pattern_id: latest.pattern_id,
    apprentice_id: latest.apprentice_id,
    attempt_count: run.size,
    best_number: best.number,
    verdict: best.verdict,
    has_new_feedback: latest.feedback is not none,
  }
}
