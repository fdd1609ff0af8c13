// What the device keeps of the work at a loom. That goes when its owner signs out, so the next
// person there can't read it.
import json { Json }
import storage
import ../../share/cloth { Cloth }
import ../../share/setup { Setup }
import ./hand_in

data Unfinished { setup: Setup? = none }
Unfinished is Json

// `on.outside_change` is called when another tab has changed the setup.
pub helper kept_setup(
  pattern_id: Text,
  cloth: Cloth,
  most_shafts: Int,
  last_handed_in: Setup?,
  on.outside_change,
) {
  live slot =
    storage.slot("loom {pattern_id}", Unfinished {}, on.outside_change: on.outside_change())

  // The unfinished work, or else the last attempt. It's none if neither fits the loom.
  pub live value = first_that_fits(cloth, most_shafts, [@slot.value.setup, last_handed_in])

  pub fn set(setup: Setup) {
    @slot.set(Unfinished { setup })
    forget_if_finished()
  }

  // Work that has been handed in is finished. If it were kept, it would hide a later attempt from
  // another device. While a setup is on its way, though, the last attempt may be about to change.
  fn forget_if_finished() {
    if hand_in.is_on_its_way(pattern_id) { return }
    if last_handed_in is some(last) and @slot.value.setup == last { @slot.set(Unfinished {}) }
  }

  // This doesn't follow `slot`, which another tab may change while this one's attempt is out of
  // date.
  task follow_attempts {
    restart on last_handed_in, hand_in.is_on_its_way(pattern_id)

    forget_if_finished()
  }
}

// A setup stops fitting if the instructor resizes the pattern, or gives its loom fewer shafts.
fn first_that_fits(cloth: Cloth, most_shafts: Int, setups: [Setup?]) -> Setup? {
  for choice in setups {
    if choice is some(setup) and setup.fits(cloth) and setup.lifts.size <= most_shafts {
      return setup
    }
  }

  none
}
