// An apprentice's loom at a test piece, from their start until its release.
import icons { Icon }
import tab
import ../../share/cloth { Cloth }
import ../../share/setup { Setup }
import ../../share/terms { Terms }
import ../../src/patterns { Pattern }
import ../../src/sittings { Sitting }
import ./hand_in_button { HandInButton }
import ./hand_in_news { HandInNews }
import ./workbench { Workbench }

// What the server's clock said, and when that was heard.
data Reading { server_time: Moment, heard: MonotonicTime }

pub view SittingLoom(
  pattern: Pattern,
  cloth: Cloth,
  terms: Terms,
  sitting: Sitting,
  attempt_count: Int,
  last_handed_in: Setup?,
) {
  var reading: Reading? = none
  var time_left: Duration? = none

  live attempts_left = terms.attempts - attempt_count
  live is_running = not sitting.is_time_up and @attempts_left > 0  // as the server last said
  live has_ended = not @is_running or (@time_left is some(left) and left <= 0s)

  // A device's timer can stand still while it sleeps, so this keeps asking.
  task read_clock {
    run while tab.visible and @is_running

    loop {
      // The page already says if the server is out of reach.
      _ = await read_server_time() catch _ {}
      await sleep(if @reading is none { 1s } else { 15s })
    }
  }

  fn read_server_time() {
    server_time = await Server.sittings.server_time()
    @reading = Reading { server_time, heard: Clock.monotonic() }
  }

  task count_down {
    run while @is_running
    restart on @reading

    last = @reading else return
    loop {
      left = sitting.deadline - last.server_time - (Clock.monotonic() - last.heard)
      @time_left = left
      await sleep(1s - (left.round_up(1s) - left))  // until the seconds change
    }
  }

  <Workbench pattern_id={pattern.id} cloth={cloth} last_handed_in={last_handed_in} terms={terms}>
    view status() {
      <div class="left">
        <Icon name={icons.timer}/>
        if @has_ended {
          <strong role="status">"Your sitting has ended"</strong>
          <small>
            if @attempts_left == 0 { "You've used all your attempts." } else { "Your time is up." }
          </small>
        } else {
          <strong role="timer">
            if @time_left is some(left) { "{clock_text(left)} left" } else { "…" }
          </strong>
          <small>"{@attempts_left.with_noun("attempt", "attempts")} left"</small>
        }
      </div>
    }
    view buttons(setup) {
      loose = setup.loose_threads()
      if loose > 0 and not @has_ended and pattern.stage is :open {
        <small class="muted loose-count">
          "{loose.with_noun("thread needs", "threads need")} a shaft"
        </small>
      }
      <HandInButton
        pattern={pattern}
        cloth={cloth}
        setup={setup}
        last_handed_in={last_handed_in}
        has_sitting_ended={@has_ended}
      />
      <HandInNews pattern={pattern} cloth={cloth}/>
    }
  </Workbench>
}

// Minutes and seconds, rounded up, so that it never says 0:00 while there's time.
fn clock_text(left: Duration) -> Text {
  seconds = left.round_up(1s).seconds()
  "{seconds / 60}:{(seconds % 60).zero_pad(2)}"
}

expect [1ms, 59s + 1ms, 65s, 3h].map(clock_text) == ["0:01", "1:00", "1:05", "180:00"]
