// An instructor's note on one attempt, which only its apprentice and the instructors can read.
import calls { Edit }
import server/backend { Staff, User }
import server/private_rows { Private }
import ./access
import ./promises { has_new_note, saved_feedback, teaches }
import ./state { Feedback, State }

pub type FeedbackText = state.FeedbackText

// A blank text takes the note away.
export mutation write(
  staff: Staff,
  edit db: State,
  pattern_id: Text,
  apprentice_id: Text,
  number: Int,
  change: Edit<FeedbackText>,
) -> FeedbackText {
  spec asked = (pattern_id, apprentice_id, number)
  claim if succeeds and teaches(User.of_staff(staff)) and not result.is_blank() {
    if saved_feedback(old db, asked)?.text == result {
      saved_feedback(db, asked) == saved_feedback(old db, asked)
    } else {
      saved_feedback(db, asked)?.text == result and has_new_note(db, asked)
    }
  }

  key = (pattern_id, apprentice_id, number)
  if not db.attempts.has(key) { fail calls.not_found("There's no such attempt.") }

  saved = access.feedback(db, User.of_staff(staff), key)?.text else ""
  text = change.over(saved)
  if text.is_blank() {
    db.feedback.remove(key)
    return ""
  }

  if text != saved {
    written_after = db.attempts.count_under((pattern_id, apprentice_id))
    db.feedback.put(key, Private(apprentice_id, Feedback {
      text,
      author_id: staff.id,
      written_after,
    }))
  }

  text
}
