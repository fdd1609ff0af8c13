// The feedback on an attempt, to read or to write.
import avatar { Avatar }
import editing { Draft }
import widgets/toasts
import ../../src/attempts { Note, Summary }
import ../../src/feedback { FeedbackText }

// `children` go after the author's name.
pub view FeedbackNote(note: Note, children: view()) {
  <aside class="note" aria-label="Feedback">
    <Avatar name={note.author}/>
    <p><strong>{note.author}</strong> children()</p>
    <p class="words">{note.text}</p>
  </aside>
}

pub view FeedbackForm(attempt: Summary) {
  var draft = Draft<FeedbackText>.of(attempt.feedback?.text else "")

  <form
    edits={edit @draft}
    key={(attempt.pattern_id, attempt.apprentice_id, attempt.number)}
    on.submit={
      await Server.feedback.write(attempt.pattern_id, attempt.apprentice_id, attempt.number, form)
      toasts.show("The feedback is saved.", kind: :success)
    }
  >
    <div>
      <label>
        "Feedback for {attempt.apprentice}"
        <textarea rows="2" value={edit @draft}></textarea>
      </label>
    </div>
    <div class="row">
      <button class="primary">"Save feedback"</button>
      <small class="muted">
        if attempt.feedback is some(note) { "Written by {note.author}. " }
        "Classmates never see it."
      </small>
    </div>
  </form>
}
