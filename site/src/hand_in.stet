// The button that hands a setup in, and the news of how it did.
import calls
import widgets/dialog
import widgets/toasts
import ../../share/cloth { Cloth }
import ../../share/design { is_under_test }
import ../../share/grading { Verdict }
import ../../share/setup { Setup }
import ../../src/attempts
import ../../src/patterns { Pattern, ShownDesign }
import ./badges { GradeBadge }
import ./chart { Chart }
import ./outcome { Outcome }
import ./swatch { Swatch }

// Only a toast with a button can be taken away early, which is done by stopping this.
action tell_of_miss() {
  restart if running

  notice = "Handed in. It doesn't match yet, so keep going."
  _ = await toasts.show_with_button(notice, "OK", duration: 5s)
}

data Graded { setup: Setup, verdict: Verdict }

// `has_ended` is about a test piece's sitting.
pub view HandIn(
  pattern: Pattern,
  cloth: Cloth,
  setup: Setup,
  last_handed_in: Setup?,
  has_ended: Bool = false,
  on.see_classmates,
) {
  live decision = calls.deciding_on(cloth)
  live is_sitting = is_under_test(pattern.design.terms, pattern.stage)
  var pass: Verdict? = none
  var graded: Graded? = none

  action hand_in() {
    skip if running

    tell_of_miss.stop()
    sent = copy setup
    verdict = await Server.attempts.hand_in(pattern.id, @decision.seen, sent)
    if @is_sitting {
      @graded = Graded { setup: sent, verdict }
    } else if verdict.grade.is_pass() {
      @pass = verdict
    } else {
      tell_of_miss()
    }
  }

  if has_ended {
    <button disabled>"Hand in"</button>
  } else if @is_sitting and pattern.stage is not :open {
    <span class="muted">"Closed to attempts"</span>
  } else if pattern.stage is not :open {
    <span class="muted">"Closed, so this is only practice"</span>
  } else if last_handed_in == setup {
    <button disabled>"Handed in"</button>
  } else {
    <button class="primary" disabled={setup.loose_threads() > 0} on.click={hand_in()}>
      "Hand in"
    </button>
  }

  // The loom has no marks during a sitting, so this has them.
  if @graded is some(attempt) {
    <dialog.Dialog class="graded" aria-label="Your attempt" on.close={@graded = none}>
      <h2 class="with-badge" tabindex="-1" autofocus>
        "Your attempt" <GradeBadge grade={attempt.verdict.grade}/>
      </h2>
      <Outcome pattern={cloth} setup={attempt.setup} tells_fewest={false}/>
      <Chart pattern={cloth} setup={attempt.setup}/>
      <footer>
        <button class="primary" on.click={@graded = none}>"Back to the loom"</button>
      </footer>
    </dialog.Dialog>
  }

  if @pass is some(verdict) {
    <dialog.Dialog aria-label="Passed" on.close={@pass = none}>
      <Congratulations design={pattern.design} cloth={cloth} verdict={verdict}/>
      <footer>
        <button on.click={on.see_classmates()}>"See classmates' setups"</button>
        if verdict.grade is :extra_credit {
          <a class="button primary" href="/" autofocus>"Choose another pattern"</a>
        } else {
          <button class="primary" autofocus on.click={@pass = none}>"Try for fewer shafts"</button>
        }
      </footer>
    </dialog.Dialog>
  }
}

view Congratulations(design: ShownDesign, cloth: Cloth, verdict: Verdict) {
  live shafts = verdict.shafts.with_noun("shaft", "shafts")

  <div class="bolt"><Swatch cloth={cloth} dye={design.dye} threads={48} rows={18}/></div>
  if verdict.grade is :extra_credit {
    <h2>"Passed, with extra credit"</h2>
    <p>"You wove {design.title} on {@shafts}, and it can't be done with fewer."</p>
  } else {
    <h2>"Passed"</h2>
    <p>"You wove {design.title} on {@shafts}. There's extra credit for using fewer."</p>
  }
}
