// The button that hands a setup in.
import calls { Seen }
import widgets/toasts
import ../../share/setup { Setup }
import ../../src/attempts
import ../../src/patterns { Pattern }

pub view HandIn(pattern: Pattern, setup: Setup, last_handed_in: Setup?) {
  action hand_in() {
    skip if running

    verdict = await Server.attempts.hand_in(pattern.id, Seen.of(pattern.design.cloth), setup)
    match verdict.grade {
      :no_match => toasts.show("Handed in. It doesn't match yet, so keep going.")
      :passed => toasts.show("Handed in, and passed.", kind: :success)
      :extra_credit => toasts.show("Handed in, with extra credit.", kind: :success)
    }
  }

  if pattern.stage is :closed {
    <span class="muted">"Closed, so this is only practice"</span>
  } else if last_handed_in == setup {
    <button disabled>"Handed in"</button>
  } else {
    <button class="primary" disabled={setup.loose_threads() > 0} on.click={hand_in()}>
      "Hand in"
    </button>
  }
}
