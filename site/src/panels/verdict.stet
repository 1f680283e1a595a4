// What's happening to the filler now, and who is to blame, in words.
import ../rules/line { Line }
import ../rules/losses { source_of }
import ../rules/plant { Cause, Station }
import ../rules/shift { Shift }

pub view Verdict(shift: Shift) {
  live blamed = shift.blamed()
  live words = verdict(shift)
  live tone = if @blamed is some(cause) { source_of(cause).kind.name } else { "running" }

  <p class="verdict tone-{@tone}" role="status">
    <strong>{@words.0}</strong>
    " "
    <span>{@words.1}</span>
  </p>
}

// A headline, and a sentence to follow it.
fn verdict(shift: Shift) -> (Text, Text) {
  line = shift.line
  if line.stopped_by() is some(jam)
      and shift.journal.was_undone(jam)
      and line.machine(jam.station).jam is none {
    return after_undo(line, jam)
  }

  if shift.blamed() is some(cause) { accusation(line, cause) } else { all_clear(line) }
}

// Only a rinser's jam stops the filler once it's undone. Any other is seen here until the next
// tick.
fn after_undo(line: Line, jam: Cause) -> (Text, Text) {
  detail = match (jam.station, line.covered_by) {
    (:rinser, some(bottleneck)) => return covered(jam, bottleneck)
    (:rinser, none) => "The gap that it left is still starving the filler."
    (_, some(bottleneck)) => "The filler's idle time stays charged to the slow {bottleneck.name}."
    (_, none) => "The filler's idle time stays charged."
  }

  ("The {jam.station.name}'s jam has been undone.", detail)
}

fn accusation(line: Line, cause: Cause) -> (Text, Text) {
  if line.covered_by is some(bottleneck) and line.stopped_by() is some(jam) {
    return covered(jam, bottleneck)
  }

  name = cause.station.name
  state = if cause.station == :rinser { "starved" } else { "blocked" }
  headline = if cause.station == :filler {
    "The filler is jammed."
  } else if cause.is_jam() {
    "The filler is {state} by the {name}'s jam."
  } else {
    "The filler keeps being {state} by the slow {name}."
  }

  (headline, evidence(line, cause))
}

fn covered(jam: Cause, bottleneck: Station) -> (Text, Text) {
  why = "It sets the line's pace, and is still at work."
  ("{covered_trouble(jam)}, but the slow {bottleneck.name} pays.", why)
}

fn covered_trouble(jam: Cause) -> Text {
  if jam.station == :filler { return "The filler is jammed" }
  "The {jam.station.name}'s jam has stopped the filler"
}

fn evidence(line: Line, cause: Cause) -> Text {
  if cause.station != :filler and line.machine(:filler).is_broken() {
    return "It's broken too, but it would be standing idle anyway."
  }

  match cause.station {
    :rinser if cause.is_jam() and line.machine(:rinser).jam is none =>
      "The rinser has been mended, but the gap that it left is still arriving."
    :rinser => "The queue of rinsed bottles has run out."
    :filler => "No conveyor can absorb that, so every second counts."
    :capper => "The conveyor between them has filled up."
    :labeler => "The capper is only passing the queue along."
    :packer => "The capper and the labeler are only passing the queue along."
  }
}

fn all_clear(line: Line) -> (Text, Text) {
  absorbed = Station.all.filter(station => is_being_absorbed(line, station))
  speed = line.machine(:filler).speed
  headline = if speed == :rated {
    "The filler is running flat out."
  } else {
    "The filler is turned down to {speed.per_minute()} a minute."
  }

  detail = match absorbed {
    [] => "No idle time is being charged."
    [station] => "So far, the conveyors are absorbing the {station.name}'s jam."
    else => "So far, the conveyors are absorbing {absorbed.size} jams."
  }

  (headline, detail)
}

fn is_being_absorbed(line: Line, station: Station) -> Bool {
  if station == :rinser and line.conveyors[0].marks.any(mark => mark.is_jam()) { return true }
  station != :filler and line.machine(station).is_broken()
}
