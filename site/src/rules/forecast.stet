// How long the conveyors will hold out, found by running a copy of the line into the future. A
// jam's slack is the ticks that are left in which to mend it before it's charged.
import ./conveyor
import ./line { Line }
import ./plant { Station, ticks_per_second }

pub const horizon = 120 * ticks_per_second

// The slack that a jam's card shows. It's the lesser of the time that's left if this is the only
// jam, and if every other is left standing, since another can take away the bottleneck's cover.
pub fn lesser_slack(line: Line, station: Station) -> Int? {
  // A jam that's being charged never shows slack.
  claim if line.culprit() is some(cause)
      and cause.is_jam()
      and cause.jam == line.machine(station).jam {
    result == 0
  }

  if line.culprit()?.jam is some(number) and line.machine(station).jam == number { return 0 }
  alone = slack_if_alone(line, station)
  has_others = line.machines.any(other => other.station != station and other.jam is not none)
  if has_others and slack_if_others_stay(line, station, alone else horizon) is some(fewer) {
    fewer
  } else {
    alone
  }
}

// The slack if every other jam were mended now. It's none if this one would be absorbed or covered
// for two minutes.
pub fn slack_if_alone(take line: Line, station: Station) -> Int? {
  for other in Station.all {
    if other != station { line.mend(other) }
  }

  slack_if_others_stay(line, station, horizon)
}

// The slack if no other jam is mended, looking no further ahead than `limit`.
fn slack_if_others_stay(take line: Line, station: Station, limit: Int) -> Int? {
  // At 4× and 16×, a card's line can be a few ticks old, and so lack a random jam that has just
  // struck. This puts that jam in, and otherwise does nothing.
  _ = line.jam(station)
  jam = line.machine(station).jam

  // The rinser has to be going again in time for its next bottle to cross to the filler.
  crossing = if station == :rinser { conveyor.length } else { 0 }
  for ticks in 0..min(limit + crossing, horizon) {
    line.tick()
    if line.culprit() is some(cause) and cause.jam == jam { return max(ticks - crossing, 0) }
  }

  none
}
