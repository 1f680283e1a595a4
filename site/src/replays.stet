// Each tab's replays. They're worked out in a worker, from a recording, so the line runs on
// meanwhile and nothing here can touch a shift.
import worker
import ./rules/gains { Gain, Recording, Row }
import ./rules/replay { Fix }
import ./rules/scenario { Scenario }

// An answer is `unavailable` if the browser couldn't load the worker.
pub type Answer<T> = awaited | ready(T) | unavailable

// What has been asked about one moment of a shift.
pub data Study {
  recording: Recording,
  rows: Answer<List<Row>> = :awaited,
  ticked: List<Fix> = [],
  // It's none unless two or more fixes are ticked.
  together: Answer<Gain>? = none,
}

pub var studies = Map<Scenario, Study>()

pub action start(scenario: Scenario, recording: Recording) {
  restart if running for scenario

  set_ticked.stop_for(scenario)
  @studies[scenario] = Study { recording }
  rows = await worker.run(() => recording.ranked())
  @studies[scenario].rows = answer_from(rows)
}

pub action set_ticked(scenario: Scenario, fix: Fix, is_ticked: Bool) {
  restart if running for scenario

  var fixes = @studies[scenario].ticked.filter(other => other != fix)
  if is_ticked { fixes.push(fix) }
  @studies[scenario].ticked = fixes
  @studies[scenario].together = none
  if fixes.size < 2 { return }

  @studies[scenario].together = :awaited
  recording = @studies[scenario].recording
  gain = await worker.run(() => recording.gain(fixes))
  @studies[scenario].together = answer_from(gain)
}

fn answer_from<T: Owned>(take reply: T?) -> Answer<T> {
  if take reply is some(value) { :ready(value) } else { :unavailable }
}

pub fn forget(scenario: Scenario) {
  start.stop_for(scenario)
  set_ticked.stop_for(scenario)
  _ = @studies.swap_remove(scenario)
}
