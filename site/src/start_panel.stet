// What an apprentice sees of a test piece before they start it.
import calls
import widgets/dialog
import ../../share/terms { Terms }
import ../../src/patterns { Pattern }
import ../../src/sittings
import ./badges { terms_text }

pub view StartPanel(pattern: Pattern, terms: Terms) {
  live decision = calls.deciding_on(terms)

  action start() {
    skip if running

    question = "Start {pattern.design.title}?"
    detail = "You'll have {terms_text(terms)}. The clock starts now, and can't be stopped."
    if await dialog.confirm(question, detail: detail, accept: "Start now") {
      await Server.sittings.start(pattern.id, @decision.seen)
    }
  }

  <div class="card stack">
    <p>
      "You'll see the pattern when you start. You have one sitting, and its clock runs even if you leave. The loom gives no hints or marks, and nothing is handed in for you."
    </p>
    <div class="row">
      if pattern.stage is :open {
        <button class="primary" on.click={start()}>"Start"</button>
      } else {
        <span class="muted">"Closed, so it can't be started"</span>
      }
    </div>
  </div>
}
