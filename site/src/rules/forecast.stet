// How long the conveyors will hold out, found by running a copy of the line into the future.
import ./conveyor
import ./line { Line }
import ./plant { Station, ticks_per_second }

pub const horizon = 120 * ticks_per_second

// The slack that a jam's card shows. It's the lesser of the time that's left if this is the only
// jam, and if every other is left standing, since another can take away the bottleneck's cover.
pub fn ticks_of_slack(line: Line, station: Station) -> Int? {
  // A jam that's being charged never shows slack.
  claim if line.culprit() is some(cause)
      and cause.is_jam()
      and cause.jam == line.machine(station).jam {
    result == 0
  }

  if line.culprit()?.jam is some(number) and line.machine(station).jam == number { return 0 }
  alone = ticks_of_grace(line, station)
  has_others = line.machines.any(other => other.station != station and other.jam is not none)
  if has_others and ticks_left(line, station, alone else horizon) is some(fewer) {
    fewer
  } else {
    alone
  }
}

// The ticks left in which to mend a jam at this machine before it's charged, if it were the only
// jam. It's none if it would be absorbed or covered for two minutes.
pub fn ticks_of_grace(take line: Line, station: Station) -> Int? {
  for other in Station.all {
    if other != station { line.mend(other) }
  }

  ticks_left(line, station, horizon)
}

// The same with the line's other jams left in it, looking no further ahead than `limit`.
fn ticks_left(take line: Line, station: Station, limit: Int) -> Int? {
  _ = line.jam(station)
  jam = line.machine(station).jam

  // The rinser has to be going again in time for its next bottle to cross to the filler.
  crossing = if station == :rinser { conveyor.length } else { 0 }
  for ticks in 0..min(limit + crossing, horizon) {
    line.tick()
    if line.culprit() is some(cause) and cause.jam == jam { return max(ticks - crossing, 0) }
  }

  none
}
