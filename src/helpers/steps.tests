// What people do with patterns, as calls straight to the server. A helper whose name ends in -ing
// returns its call for the test to send, and the others send theirs.
import calls { ExportCall, Seen }
import server/scenarios { TestClient, checkpoint, wait }
import ../../share/design { Design, Stage }
import ../../share/grading { Verdict }
import ../../share/setup { Setup }
import ../../share/terms { Terms }
import ../attempts
import ../patterns
import ../sittings
import ./accounts { invited }
import ./weaves { plain_weave, plain_weave_on, trial, trial_terms }

// ## An instructor's

pub fn move_to(instructor: TestClient, id: Str, stage: Stage) {
  instructor.send(
    Server.patterns.set_stage(Seen.of(instructor.send(Server.patterns.get(id))), stage)
  )
}

// Returns the new pattern's id.
pub fn published(instructor: TestClient, design: Design) -> Text {
  id = instructor.send(Server.patterns.add(design))
  move_to(instructor, id, :open)
  id
}

// Loads the classic weaves, and returns the id of Plain weave.
pub fn plain_weave_id(instructor: TestClient) -> Text {
  instructor.send(Server.patterns.load_samples())
  copy instructor.send(Server.patterns.list())[0].id
}

// Every pattern as it's saved, oldest first.
pub fn designs(instructor: TestClient) -> List<Design> {
  instructor.send(Server.patterns.list())
    .map(pattern => instructor.send(Server.patterns.to_edit(pattern.id)).design)
}

// ## An apprentice's

// `seen` has the grid that they worked from.
pub fn handing_in(pattern_id: Str, seen: Design, setup: Setup) -> ExportCall<Verdict> {
  Server.attempts.hand_in(pattern_id, Seen.of(seen.cloth), setup)
}

pub fn starting(pattern_id: Str, seen: Terms) -> ExportCall<()> {
  Server.sittings.start(pattern_id, Seen.of(seen))
}

// Two setups take turns, since a repeat is refused.
pub fn miss_plain_weave(apprentice: TestClient, pattern_id: Str, times: Int) {
  for number in 0..times {
    setup = plain_weave_on(["111111", "222222"][number % 2])
    _ = apprentice.send(handing_in(pattern_id, plain_weave(), setup))
  }
}

// Returns a new apprentice, who has started Trial and handed these in.
pub fn sat_trial(name: Str, pattern_id: Str, setups: [Setup]) -> TestClient {
  apprentice = invited(name)
  apprentice.send(starting(pattern_id, trial_terms))
  for setup in setups { _ = apprentice.send(handing_in(pattern_id, trial(), setup)) }
  apprentice
}

// Starts a sitting of Trial, and returns when it began.
pub fn begin_trial(apprentice: TestClient, pattern_id: Str) -> Moment {
  asked = scene_time()
  apprentice.send(starting(pattern_id, trial_terms))
  started = deadlines(apprentice, pattern_id)[0] - 30m
  expect asked <= started <= scene_time()
  started
}

// ## Time

// Those of the sittings that this person may know of.
pub fn deadlines(person: TestClient, pattern_id: Str) -> List<Moment> {
  person.send(Server.sittings.at_pattern(pattern_id)).map(it => it.deadline)
}

pub fn wait_until(moment: Moment) { wait(moment - scene_time()) }

fn scene_time() -> Moment {
  Moment.checked_from_ms(checkpoint().at) else panic("it's a date")
}
