// How long the conveyors will hold out, found by running a copy of the line into the future.
import ./conveyor
import ./line { Line }
import ./plant { Station, ticks_per_second }

pub const horizon = 120 * ticks_per_second

// The slack that a jam's card shows.
pub fn ticks_of_slack(line: Line, station: Station) -> Int? {
  // A jam that's being charged never shows slack.
  claim if line.culprit() is some(cause)
      and cause.is_jam()
      and cause.jam == line.machine(station).jam {
    result == 0
  }

  ticks_of_grace(line, station)
}

// The ticks left in which to mend a jam at this machine before it's charged, if it were the only
// jam. It's none if it would be absorbed or covered for two minutes.
pub fn ticks_of_grace(take line: Line, station: Station) -> Int? {
  for other in Station.all {
    if other == station { _ = line.jam(other) } else { line.mend(other) }
  }

  jam = line.machine(station).jam

  // The rinser has to be going again in time for its next bottle to cross to the filler.
  crossing = if station == :rinser { conveyor.length } else { 0 }
  for ticks in 0..horizon {
    line.tick()
    if line.culprit() is some(cause) and cause.jam == jam { return max(ticks - crossing, 0) }
  }

  none
}
