// An instructor reads the results of Trial.
import test_tabs { css }
import server/scenarios { becomes_true, move_clock }
import ../../share/design { Stage }
import ../helpers/accounts { id_of, invited, signed_in }
import ../helpers/screens { table_rows }
import ../helpers/steps { begin_trial, handing_in, move_to, published, sat_trial, wait_until }
import ../helpers/weaves { trial, trial_lean, trial_miss, trial_on_six, twill, twill_wasteful }
import ../main { play }
import ../sittings

with scenarios, test_tabs

test "the class table counts test pieces in its totals and apart, and never says after a pass" {
  play(() => {
    admin = signed_in("admin")
    (id, ordinary_id) = (published(admin, trial()), published(admin, twill()))
    ann = sat_trial("ann", id, [trial_miss(), trial_on_six(), trial_lean()])
    _ = sat_trial("bo", id, [trial_miss()]).send(handing_in(ordinary_id, twill(), twill_wasteful()))
    _ = sat_trial("cy", id, [trial_on_six()])
    if each(true, false) {
      for stage in [Stage.closed, Stage.released] { move_to(admin, id, stage) }
    }

    tab = admin.open_tab("/class")
    expect tab.texts(css("thead th")) == [
      "Apprentice", "Passed", "Extra credit", "Test pieces passed", "Trial (test piece)", "Twill",
    ]
    expect table_rows(tab, 6) == [
      "ann ann@example.com | 1 | 1 | 1 | 4 shafts | –",
      "bo bo@example.com | 1 | 0 | 0 | 1 attempt | 4 shafts",
      "cy cy@example.com | 1 | 0 | 1 | 6 shafts | –",
    ]
    tab.click("Extra credit, 4 shafts")
    expect tab.has_text(css("hgroup"), "Attempt 3 of 3")
      and not tab.screen().contains("already passed")
    expect ann.open_tab("/").is_visible("1 of 2 passed, 1 with extra credit")
  })
}

test "with no attempt, an open class table follows each sitting until its time is up or it's released" {
  set_time_limit(2m)
  play(() => {
    (admin, ann, bo, _) = (signed_in("admin"), invited("ann"), invited("bo"), invited("cy"))
    id = published(admin, trial())
    started = begin_trial(ann, id)
    tab = admin.open_tab("/class")
    cells = css("tbody td:last-child")
    expect tab.texts(cells) == ["Started", "Not started", "Not started"]

    move_clock(20m)
    _ = begin_trial(bo, id)
    move_to(admin, id, :closed)
    move_clock(9m)
    wait_until(started + 29m + 59s)
    expect tab.texts(cells) == ["Started", "Started", "Not started"]
    wait_until(started + 30m)
    expect admin.send(Server.sittings.all()).map(it => it.is_time_up) == [true, false]
    expect becomes_true(
      4s,
      () => tab.texts(cells) == ["Nothing handed in", "Started", "Not started"],
    )

    move_to(admin, id, :released)
    expect becomes_true(
      4s,
      () => tab.texts(cells) == ["Nothing handed in", "Nothing handed in", "Not started"],
    )
  })
}

test "an attempt's own screen tells an instructor how far into the sitting it came" {
  play(() => {
    (admin, ann) = (signed_in("admin"), invited("ann"))
    id = published(admin, trial())
    _ = sat_trial("bo", id, [])
    move_clock(7m)
    started = begin_trial(ann, id)
    for (time, setup) in [(61s, trial_on_six()), (29m + 59s + 900ms, trial_miss())] {
      wait_until(started + time)
      _ = ann.send(handing_in(id, trial(), setup))
    }

    tab = admin.open_tab("/patterns/{id}/attempts/{id_of(admin, "ann")}/2")
    expect tab.is_visible("29 minutes 59 seconds into the sitting")
    tab.click("Earlier")
    expect tab.is_visible("1 minute 1 second into the sitting")
  })
}
