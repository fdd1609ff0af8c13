// The button that hands a setup in, and the news of a pass.
import calls
import widgets/dialog
import widgets/toasts
import ../../share/cloth { Cloth }
import ../../share/grading { Verdict }
import ../../share/setup { Setup }
import ../../src/attempts
import ../../src/patterns { Pattern, ShownDesign }
import ./swatch { Swatch }

// Only a toast with a button can be taken away early, which is done by stopping this.
action tell_of_miss() {
  restart if running

  notice = "Handed in. It doesn't match yet, so keep going."
  _ = await toasts.show_with_button(notice, "OK", duration: 5s)
}

pub view HandIn(pattern: Pattern, cloth: Cloth, setup: Setup, last_handed_in: Setup?, on.see_classmates) {
  live decision = calls.deciding_on(cloth)
  var pass: Verdict? = none

  action hand_in() {
    skip if running

    tell_of_miss.stop()
    verdict = await Server.attempts.hand_in(pattern.id, @decision.seen, setup)
    if verdict.grade.is_pass() {
      @pass = verdict
    } else {
      tell_of_miss()
    }
  }

  if pattern.stage is not :open {
    <span class="muted">"Closed, so this is only practice"</span>
  } else if last_handed_in == setup {
    <button disabled>"Handed in"</button>
  } else {
    <button class="primary" disabled={setup.loose_threads() > 0} on.click={hand_in()}>
      "Hand in"
    </button>
  }

  if @pass is some(verdict) {
    <dialog.Dialog aria-label="Passed" on.close={@pass = none}>
      <Congratulations design={pattern.design} cloth={cloth} verdict={verdict}/>
      <footer>
        <button on.click={on.see_classmates()}>"See classmates' setups"</button>
        if verdict.grade is :extra_credit {
          <a class="button primary" href="/" autofocus>"Choose another pattern"</a>
        } else {
          <button class="primary" autofocus on.click={@pass = none}>"Try for fewer shafts"</button>
        }
      </footer>
    </dialog.Dialog>
  }
}

view Congratulations(design: ShownDesign, cloth: Cloth, verdict: Verdict) {
  live shafts = verdict.shafts.with_noun("shaft", "shafts")

  <div class="bolt"><Swatch cloth={cloth} dye={design.dye} threads={48} rows={18}/></div>
  if verdict.grade is :extra_credit {
    <h2>"Passed, with extra credit"</h2>
    <p>"You wove {design.title} on {@shafts}, and it can't be done with fewer."</p>
  } else {
    <h2>"Passed"</h2>
    <p>"You wove {design.title} on {@shafts}. There's extra credit for using fewer."</p>
  }
}
