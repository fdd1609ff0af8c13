// The button that hands a setup in, or the reason why it can't be.
import calls
import ../../share/cloth { Cloth }
import ../../share/design
import ../../share/setup { Setup }
import ../../src/patterns { Pattern }
import ./hand_in

pub view HandInButton(
  pattern: Pattern,
  cloth: Cloth,
  setup: Setup,
  last_handed_in: Setup?,
  has_sitting_ended: Bool = false,
) {
  live decision = calls.deciding_on(cloth)
  live is_under_test = design.is_under_test(pattern.design.terms, pattern.stage)

  if hand_in.is_on_its_way(pattern.id) {
    <button disabled>"Handing in…"</button>
  } else if has_sitting_ended {
    <button disabled>"Hand in"</button>
  } else if @is_under_test and pattern.stage is not :open {
    <span class="muted">"Closed to attempts"</span>
  } else if pattern.stage is not :open {
    <span class="muted">"Closed, so this is only practice"</span>
  } else if last_handed_in == setup {
    <button disabled>"Handed in"</button>
  } else {
    <button
      class="primary"
      disabled={setup.loose_threads() > 0}
      on.click={hand_in.send(pattern.id, @decision.seen, setup, @is_under_test)}
    >
      "Hand in"
    </button>
  }
}
