// The button that hands a setup in, and the news of how it did.
import calls { Seen }
import widgets/dialog
import widgets/toasts
import ../../share/cloth { Cloth }
import ../../share/design { is_under_test }
import ../../share/grading { Verdict }
import ../../share/setup { Setup }
import ../../src/attempts
import ../../src/patterns { Pattern, ShownDesign }
import ./badges { GradeBadge }
import ./chart { Chart }
import ./outcome { Outcome }
import ./swatch { Swatch }

// Only a toast with a button can be taken away early, which is done by stopping this.
action tell_of_miss() {
  restart if running

  notice = "Handed in. It doesn't match yet, so keep going."
  _ = await toasts.show_with_button(notice, "OK", duration: 5s)
}

data Graded { pattern_id: Text, setup: Setup, verdict: Verdict }

// A hand-in and its news belong to the page, since the loom goes at a look at another tab.
var news: Graded? = none

action hand_in(pattern_id: Text, seen: Seen<Cloth>, setup: Setup, is_sitting: Bool) {
  queue if running for pattern_id  // so that the page drops no press, however quick

  tell_of_miss.stop()
  verdict = await send_until_answered(pattern_id, seen, setup)
  if is_sitting or verdict.grade.is_pass() {
    @news = Graded { pattern_id, setup, verdict }
  } else {
    tell_of_miss()
  }
}

pub fn is_handing_in(pattern_id: Text) -> Bool { hand_in.running_for(pattern_id) }

// The page gives a call up after 30 seconds of an outage. One that it gave up as `unreachable` can
// never be saved, so sending it again can't make two attempts.
fn send_until_answered(pattern_id: Text, seen: Seen<Cloth>, setup: Setup) -> Verdict {
  loop {
    return await Server.attempts.hand_in(pattern_id, seen, setup) catch error {
      was_given_up = error.status is none or error.code == "write_canceled"
      if error.kind is not :unreachable or not was_given_up { fail error }
      await sleep(1s)
      continue
    }
  }
}

// `has_ended` is about a test piece's sitting.
pub view HandIn(
  pattern: Pattern,
  cloth: Cloth,
  setup: Setup,
  last_handed_in: Setup?,
  has_ended: Bool = false,
  on.see_classmates,
) {
  live decision = calls.deciding_on(cloth)
  live is_sitting = is_under_test(pattern.design.terms, pattern.stage)
  live graded = if @news?.pattern_id == pattern.id { @news } else { none }

  // News that came while there was no loom is stale by now.
  task forget_old_news { @news = none }

  if is_handing_in(pattern.id) {
    <button disabled>"Handing in…"</button>
  } else if has_ended {
    <button disabled>"Hand in"</button>
  } else if @is_sitting and pattern.stage is not :open {
    <span class="muted">"Closed to attempts"</span>
  } else if pattern.stage is not :open {
    <span class="muted">"Closed, so this is only practice"</span>
  } else if last_handed_in == setup {
    <button disabled>"Handed in"</button>
  } else {
    <button
      class="primary"
      disabled={setup.loose_threads() > 0}
      on.click={hand_in(pattern.id, @decision.seen, setup, @is_sitting)}
    >
      "Hand in"
    </button>
  }

  attempt = @graded else return

  if @is_sitting {
    // The loom has no marks during a sitting, so this has them.
    <dialog.Dialog class="graded" aria-label="Your attempt" on.close={@news = none}>
      <h2 class="with-badge" tabindex="-1" autofocus>
        "Your attempt" <GradeBadge grade={attempt.verdict.grade}/>
      </h2>
      <Outcome pattern={cloth} setup={attempt.setup} tells_fewest={false}/>
      <Chart pattern={cloth} setup={attempt.setup}/>
      <footer>
        <button class="primary" on.click={@news = none}>"Back to the loom"</button>
      </footer>
    </dialog.Dialog>
  } else if attempt.verdict.grade.is_pass() {
    <dialog.Dialog aria-label="Passed" on.close={@news = none}>
      <Congratulations design={pattern.design} cloth={cloth} verdict={attempt.verdict}/>
      <footer>
        <button on.click={on.see_classmates()}>"See classmates' setups"</button>
        if attempt.verdict.grade is :extra_credit {
          <a class="button primary" href="/" autofocus>"Choose another pattern"</a>
        } else {
          <button class="primary" autofocus on.click={@news = none}>"Try for fewer shafts"</button>
        }
      </footer>
    </dialog.Dialog>
  }
}

view Congratulations(design: ShownDesign, cloth: Cloth, verdict: Verdict) {
  live shafts = verdict.shafts.with_noun("shaft", "shafts")

  <div class="bolt"><Swatch cloth={cloth} dye={design.dye} threads={48} rows={18}/></div>
  if verdict.grade is :extra_credit {
    <h2>"Passed, with extra credit"</h2>
    <p>"You wove {design.title} on {@shafts}, and it can't be done with fewer."</p>
  } else {
    <h2>"Passed"</h2>
    <p>"You wove {design.title} on {@shafts}. There's extra credit for using fewer."</p>
  }
}
