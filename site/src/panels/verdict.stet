// What's happening to the filler now, and who is to blame, in words.
import ../rules/line { Line }
import ../rules/losses { source_of }
import ../rules/plant { Cause, Station }
import ../rules/shift { Shift }

pub view Verdict(shift: Shift) {
  live blamed = shift.blamed()
  live words = verdict(shift)
  live tone = if @blamed is some(cause) { source_of(cause).kind.name } else { "running" }

  <p class="verdict tone-{@tone}" role="status">
    <strong>{@words.headline}</strong>
    " "
    <span>{@words.detail}</span>
  </p>
}

// A headline, and a sentence to follow it.
data Words { headline: Text, detail: Text }

// What the filler is waiting for. A rinser's jam leaves a gap, which can arrive after the jam has
// gone. Any other that has gone is still the cause until the next tick, which may wait for "Play".
type Trouble = slow_machine | jam | gap_after_repair | gap_after_undo | just_undone

// A machine that has jammed again counts as jammed, whatever became of its last jam.
fn trouble_from(shift: Shift, cause: Cause) -> Trouble {
  if not cause.is_jam() { return :slow_machine }
  if shift.line.machine(cause.station).jam is not none { return :jam }
  match (cause.station, shift.journal.was_undone(cause)) {
    (:rinser, false) => :gap_after_repair
    (:rinser, true) => :gap_after_undo
    (_, false) => :jam
    (_, true) => :just_undone
  }
}

fn verdict(shift: Shift) -> Words {
  line = shift.line
  cause = line.stopped_by() else shift.blamed() else return all_clear(line)
  trouble = trouble_from(shift, cause)
  match (trouble, line.covered_by) {
    (:just_undone, none) => undone(cause, "The filler's idle time stays charged.")
    (:just_undone, some(bottleneck)) =>
      undone(cause, "The filler's idle time stays charged to the slow {bottleneck.name}.")
    (_, some(bottleneck)) => covered(cause, bottleneck)
    (:gap_after_undo, none) => undone(cause, "The gap that it left is still starving the filler.")
    (_, none) => Words { headline: accusation(cause), detail: evidence(line, cause, trouble) }
  }
}

fn undone(jam: Cause, detail: Str) -> Words {
  Words { headline: "The {jam.station.name}'s jam has been undone.", detail }
}

fn covered(jam: Cause, bottleneck: Station) -> Words {
  stoppage = if jam.station == :filler {
    "The filler is jammed"
  } else {
    "The {jam.station.name}'s jam has stopped the filler"
  }

  Words {
    headline: "{stoppage}, but the slow {bottleneck.name} pays.",
    detail: "It sets the line's pace, and is still at work.",
  }
}

fn accusation(cause: Cause) -> Text {
  name = cause.station.name
  state = if cause.station == :rinser { "starved" } else { "blocked" }
  if cause.station == :filler {
    "The filler is jammed."
  } else if cause.is_jam() {
    "The filler is {state} by the {name}'s jam."
  } else {
    "The filler keeps being {state} by the slow {name}."
  }
}

fn evidence(line: Line, cause: Cause, trouble: Trouble) -> Text {
  if cause.station != :filler and line.machine(:filler).is_broken() {
    return "It's broken too, but it would be standing idle anyway."
  }

  match cause.station {
    :rinser if trouble == :gap_after_repair =>
      "The rinser has been mended, but the gap that it left is still arriving."
    :rinser => "The queue of rinsed bottles has run out."
    :filler => "No conveyor can absorb that, so every second counts."
    :capper => "The conveyor between them has filled up."
    :labeler => "The capper is only passing the queue along."
    :packer => "The capper and the labeler are only passing the queue along."
  }
}

fn all_clear(line: Line) -> Words {
  absorbed = Station.all.filter(station => is_being_absorbed(line, station))
  speed = line.machine(:filler).speed
  headline = if speed == :rated {
    "The filler is running flat out."
  } else {
    "The filler is turned down to {speed.per_minute()} a minute."
  }

  detail = match absorbed {
    [] => "No idle time is being charged."
    [station] => "So far, the conveyors are absorbing the {station.name}'s jam."
    else => "So far, the conveyors are absorbing {absorbed.size} jams."
  }

  Words { headline, detail }
}

fn is_being_absorbed(line: Line, station: Station) -> Bool {
  if station == :rinser and line.conveyors[0].marks.any(mark => mark.is_jam()) { return true }
  station != :filler and line.machine(station).is_broken()
}
