// One apprentice works at a pattern on two devices, in every order. Each loom has to show
// that device's unfinished work, or else the last attempt, as NOTES.md says.
import test_tabs { BrowserTab, open_tab }
import server/scenarios { wait }
import ../../share/setup { setup_of }
import ../helpers/accounts { invited, sign_in_by_form, signed_in }
import ../helpers/steps { handing_in, published }
import ../helpers/weaves { twill }
import ../main { play }

with scenarios, test_tabs

type Device = mill | home
type Step = move_thread(Device) | hand_in(Device) | reload(Device)

// These setups differ only in the first thread's shaft, so that number stands for the setup.
fn shows(tab: BrowserTab, shaft: Int) -> Bool {
  tab.attribute("Thread 1 on shaft {shaft}", "aria-pressed") == "true"
}

fn play_steps(steps: [Step]) {
  play(() => {
    id = published(signed_in("admin"), twill())
    _ = invited("ann").send(handing_in(id, twill(), setup_of("1111", ["....", "....", "...."])))
    tabs = Device.all.map(device => open_tab("/patterns/{id}", browser: device.name))
    for tab in tabs { sign_in_by_form(tab, "ann", "a-password") }

    var last_attempt = 1
    var unfinished: List<Int?> = [none, none]
    for step in steps {
      match step {
        :move_thread(device) => {
          shaft = (unfinished[Int(device)] else last_attempt) % 4 + 1
          tabs[Int(device)].press_in("Thread 1 on shaft {shaft}", "enter")
          unfinished[Int(device)] = shaft
        }
        :hand_in(device) => if unfinished[Int(device)] is some(shaft) {
          tabs[Int(device)].press_in("Hand in", "enter")
          last_attempt = shaft
        }
        :reload(device) => tabs[Int(device)].reload()
      }

      wait(1s)
      for at, tab in tabs {
        if unfinished[at] == last_attempt { unfinished[at] = none }
        expect shows(tab, unfinished[at] else last_attempt)
        expect tab.is_visible("Hand in") == (unfinished[at] is not none)
      }
    }
  })
}

test "each device shows its own unfinished work, or else the last attempt" {
  set_time_limit(2m)
  var steps = List<Step>()
  for turn in 0..3 {
    device = if turn == 0 { Device.mill } else { each(Device.mill, Device.home) }  // They're alike.
    steps.push(:move_thread(device))
    if each(true, false) { steps.push(:hand_in(device)) }
  }

  play_steps(steps + [:reload(:mill), :reload(:home)])
}

test "unfinished work outlasts an attempt from the other device" {
  play_steps([
    :move_thread(:mill),
    :move_thread(:mill),
    :move_thread(:home),
    :hand_in(:home),
    :reload(:mill),
    :hand_in(:mill),
  ])
}

test "a hidden tab that's behind doesn't take an earlier setup for the last attempt" {
  play(() => {
    (ann, id) = (invited("ann"), published(signed_in("admin"), twill()))
    _ = ann.send(handing_in(id, twill(), setup_of("1111", ["....", "....", "...."])))
    behind = open_tab("/patterns/{id}")
    sign_in_by_form(behind, "ann", "a-password")
    behind.hide()

    tab = open_tab("/patterns/{id}")
    for target in ["Thread 1 on shaft 2", "Hand in", "Undo"] { tab.press_in(target, "enter") }
    wait(1s)
    expect shows(tab, 1) and tab.is_enabled("Redo")
  })
}
