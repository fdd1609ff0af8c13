// Telling an apprentice how their attempt did. A miss in practice gets a toast, and any other
// attempt gets a dialog.
import widgets/dialog
import widgets/toasts
import ../../share/cloth { Cloth }
import ../../share/design { is_under_test }
import ../../share/grading { Verdict }
import ../../share/setup { Setup }
import ../../src/patterns { Pattern, ShownDesign }
import ./badges { GradeBadge }
import ./chart { Chart }
import ./outcome { Outcome }
import ./swatch { Swatch }

pub data Graded { pattern_id: Text, setup: Setup, verdict: Verdict }

// The attempt that's waiting for its dialog. The reply may come to another loom than the one that
// sent it, so this belongs to the page.
var news: Graded? = none

// `was_under_test` goes by when Hand in was pressed.
pub fn tell(attempt: Graded, was_under_test: Bool) {
  if was_under_test or attempt.verdict.grade.is_pass() { @news = attempt } else { show_miss() }
}

// Only a toast with a button can be taken away early, which is done by stopping this.
action show_miss() {
  restart if running

  notice = "Handed in. It doesn't match yet, so keep going."
  _ = await toasts.show_with_button(notice, "OK", duration: 5s)
}

pub fn hide_miss() { show_miss.stop() }

// Draw this wherever there's a HandInButton.
pub view HandInNews(pattern: Pattern, cloth: Cloth, on.see_classmates) {
  // News that came while there was no loom is stale by now.
  task forget_old_news { @news = none }

  if @news is not some(attempt) or attempt.pattern_id != pattern.id { return }
  if is_under_test(pattern.design.terms, pattern.stage) {
    <MarkedDialog cloth={cloth} attempt={attempt} on.close={@news = none}/>
  } else if attempt.verdict.grade.is_pass() {
    <PassedDialog
      design={pattern.design}
      cloth={cloth}
      verdict={attempt.verdict}
      on.close={@news = none}
      on.see_classmates={on.see_classmates()}
    />
  }
}

// The loom has no marks until a test piece is released, so this has them.
view MarkedDialog(cloth: Cloth, attempt: Graded, on.close) {
  <dialog.Dialog class="graded" aria-label="Your attempt" on.close={on.close()}>
    <h2 class="with-badge" tabindex="-1" autofocus>
      "Your attempt" <GradeBadge grade={attempt.verdict.grade}/>
    </h2>
    <Outcome cloth={cloth} setup={attempt.setup} tells_fewest={false}/>
    <Chart cloth={cloth} setup={attempt.setup}/>
    <footer>
      <button class="primary" on.click={on.close()}>"Back to the loom"</button>
    </footer>
  </dialog.Dialog>
}

view PassedDialog(
  design: ShownDesign,
  cloth: Cloth,
  verdict: Verdict,
  on.close,
  on.see_classmates,
) {
  live shafts = verdict.shafts.with_noun("shaft", "shafts")

  <dialog.Dialog aria-label="Passed" on.close={on.close()}>
    <div class="bolt"><Swatch cloth={cloth} dye={design.dye} threads={48} rows={18}/></div>
    if verdict.grade is :extra_credit {
      <h2>"Passed, with extra credit"</h2>
      <p>"You wove {design.title} on {@shafts}, and it can't be done with fewer."</p>
    } else {
      <h2>"Passed"</h2>
      <p>"You wove {design.title} on {@shafts}. There's extra credit for using fewer."</p>
    }
    <footer>
      <button on.click={on.see_classmates()}>"See classmates' setups"</button>
      if verdict.grade is :extra_credit {
        <a class="button primary" href="/" autofocus>"Choose another pattern"</a>
      } else {
        <button class="primary" autofocus on.click={on.close()}>"Try for fewer shafts"</button>
      }
    </footer>
  </dialog.Dialog>
}
