// Each tab's replays. They're worked out in a worker, from a recording, so the line runs on
// meanwhile and nothing here can touch a shift.
import worker
import ./rules/gains { Recording, Row }
import ./rules/scenario { Scenario }

// An answer is `unavailable` if the browser couldn't load the worker.
pub type Answer<T> = awaited | ready(T) | unavailable

// What has been asked about one moment of a shift.
pub data Study { recording: Recording, rows: Answer<List<Row>> = :awaited }

pub var studies = Map<Scenario, Study>()

pub action start(scenario: Scenario, recording: Recording) {
  restart if running for scenario

  @studies[scenario] = Study { recording }
  rows = await worker.run(() => recording.ranked())
  edit study = @studies.get(scenario) else panic("forgetting a study stops its replays")
  study.rows = if rows is some(found) { :ready(found) } else { :unavailable }
}

pub fn forget(scenario: Scenario) {
  start.stop_for(scenario)
  _ = @studies.swap_remove(scenario)
}
