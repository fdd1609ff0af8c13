// Sending a setup to the server. This belongs to the page and not to a loom, so that it carries on
// while the apprentice looks at another of the pattern's tabs.
import calls { Seen }
import ../../share/cloth { Cloth }
import ../../share/grading { Verdict }
import ../../share/setup { Setup }
import ../../src/attempts
import ./hand_in_news { Graded }

pub action send(pattern_id: Text, seen: Seen<Cloth>, setup: Setup, is_under_test: Bool) {
  queue if running for pattern_id  // so that the page drops no press, however quick

  hand_in_news.hide_miss()
  verdict = await send_until_answered(pattern_id, seen, setup)
  hand_in_news.tell(Graded { pattern_id, setup, verdict }, is_under_test)
}

pub fn is_on_its_way(pattern_id: Text) -> Bool { send.running_for(pattern_id) }

// The page gives a call up after 30 seconds of an outage. One that it gave up as `unreachable` can
// never be saved, so sending it again can't make two attempts.
fn send_until_answered(pattern_id: Text, seen: Seen<Cloth>, setup: Setup) -> Verdict {
  loop {
    return await Server.attempts.hand_in(pattern_id, seen, setup) catch error {
      was_given_up = error.status is none or error.code == "write_canceled"
      if error.kind is not :unreachable or not was_given_up { fail error }
      await sleep(1s)
      continue
    }
  }
}
