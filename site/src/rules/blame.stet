// The rules on what may be charged, in words for the claims of Line and Shift to share. Each
// compares the line before and after a tick or an order.
import ./line { Line }
import ./machine { Machine }
import ./plant { Cause, Station, rated_cycle, ticks_per_second }

// No bottle has moved and nothing has been entered in the books. Only speeds and jams may differ.
pub spec fn is_same_moment(before: Line, after: Line) -> Bool {
  identical(after.charges, before.charges)
    and identical(after.downtimes, before.downtimes)
    and (after.worked, after.idle, after.turned_down)
      == (before.worked, before.idle, before.turned_down)
    and (after.fed, after.filled, after.packed) == (before.fed, before.filled, before.packed)
    and after.covered_by == before.covered_by
    and after.rinser_kept_up == before.rinser_kept_up
    and identical(after.conveyors, before.conveyors)
    and every at in 0..5 { has_same_work(before.machines[at], after.machines[at]) }
}

spec fn has_same_work(before: Machine, after: Machine) -> Bool {
  after.progress == before.progress
    and after.cycle == before.cycle
    and after.activity == before.activity
    and after.pace_setter == before.pace_setter
    and after.rejected == before.rejected
}

pub spec fn has_same_speeds(before: Line, after: Line) -> Bool {
  every at in 0..5 { after.machines[at].speed == before.machines[at].speed }
}

// One tick has passed. If the filler stood idle, exactly one cause is charged it, and otherwise
// none.
pub spec fn charges_one_tick(before: Line, after: Line) -> Bool {
  idle = if after.machines[1].activity == :working { 0 } else { 1 }
  after.idle == before.idle + idle
    and after.worked == before.worked + 1 - idle
    and every cause: Cause {
      after.charged(cause) == before.charged(cause) + (if after.culprit() == cause { 1 } else { 0 })
    }
}

// A jam lasts for just the ticks in which it's in its machine, with no bottle left to finish.
pub spec fn times_each_jam(before: Line, after: Line) -> Bool {
  every jam: Cause {
    machine = before.machine(jam.station)
    is_down = jam.is_jam() and machine.jam == jam.jam and not is_busy(machine)
    after.downtime(jam) == before.downtime(jam) + (if is_down { 1 } else { 0 })
  }
}

// Each tick that a jam stops the rinser leaves one step of gap, which rides toward the filler. It
// leaves none while the rinser has no room to put a bottle down anyway.
pub spec fn leaves_a_gap(before: Line, after: Line) -> Bool {
  rinser = before.machines[0]
  could_go_on = is_finished(rinser) and not after.conveyors[0].is_full()
  mark = Cause { station: :rinser, jam: if could_go_on { rinser.jam } else { none } }
  after.conveyors[0].marks == before.conveyors[0].marks[1..] + [mark]
}

// From upstream, a jam has reached the filler when the bottles have run out, and it's that jam's
// gap that has arrived. From downstream, it's when every conveyor between the two is full.
pub spec fn has_reached_filler(line: Line, jam: Cause) -> Bool {
  if jam.station == :rinser {
    not line.conveyors[0].has_bottle_ready() and line.conveyors[0].marks[0] == jam
  } else {
    line.machine(jam.station).jam == jam.jam
      and every at in 1..Int(jam.station) { line.conveyors[at].is_full() }
  }
}

// It has happened and been mended, and its gap has gone.
pub spec fn is_over(line: Line, jam: Cause) -> Bool {
  jam.jam is some(number) and number <= line.jam_count and not line.may_yet_charge(jam)
}

// A jam that's over stays over, and is never charged again.
pub spec fn leaves_old_jams_alone(before: Line, after: Line) -> Bool {
  every jam: Cause {
    if is_over(before, jam) {
      is_over(after, jam) and after.charged(jam) == before.charged(jam)
    }
  }
}

pub spec fn is_busy(machine: Machine) -> Bool { 0 < machine.progress < machine.cycle }

pub spec fn is_finished(machine: Machine) -> Bool {
  0 < machine.progress and machine.progress == machine.cycle
}

// From the filler up to this machine, each has a finished bottle and a full conveyor ahead of it.
pub spec fn queue_reaches(line: Line, to: Int) -> Bool {
  require 1 <= to < 5

  every at in 1..to {
    is_finished(line.machines[at]) and line.conveyors[at].bottles.size == 20
  }
}

// The queue reaches this machine, which is jammed or is still working on a bottle.
pub spec fn stops_queue(line: Line, at: Int) -> Bool {
  require 1 <= at < 5

  queue_reaches(line, at) and (is_busy(line.machines[at]) or line.machines[at].jam is not none)
}

// A jam holds the filler up when it has reached it, unless there would be a wait there anyway.
pub spec fn holds_filler_up(line: Line, jam: Cause) -> Bool {
  at = max(Int(jam.station), 1)
  if is_busy(line.machines[at]) or not queue_reaches(line, at) { return false }
  if any further in at + 1..5 { stops_queue(line, further) } { return false }
  if not has_reached_filler(line, jam) { return false }

  // A filler that has no bottle to take is waiting for the rinser anyway. But if it has a jam on
  // each side, it's the one downstream that counts.
  supply = line.conveyors[0]
  jam.station == :rinser or supply.has_bottle_ready() or (at > 1 and supply.marks[0].is_jam())
}

// It has the lowest speed setting, which is below the filler's. Of equals, it's the first.
pub spec fn is_bottleneck(line: Line, station: Station) -> Bool {
  setting = line.machine(station).speed.per_minute()
  setting < line.machine(:filler).speed.per_minute() and every at in 0..5 {
    other = line.machines[at].speed.per_minute()
    if at < Int(station) { setting < other } else { setting <= other }
  }
}

// Between the jam (or the filler) and this machine further on, there are more bottles than it gets
// through in six seconds for each conveyor.
spec fn has_bottles_to_spare(line: Line, station: Station, jam: Cause) -> Bool {
  (from, to) = (max(Int(jam.station), 1), Int(station))
  in_six_seconds = line.machine(station).speed.per_minute() / 10
  from < to
    and line.conveyors[from..to].sum(belt => belt.bottles.size) > in_six_seconds * (to - from)
}

// The bottleneck covers another machine's jam while it's at work on a bottle at its set speed. One
// after the filler also needs bottles to spare. This is judged on the line as the tick leaves it.
spec fn covers(line: Line, station: Station, jam: Cause) -> Bool {
  machine = line.machine(station)
  jam.is_jam()
    and jam.station != station
    and is_bottleneck(line, station)
    and machine.activity == :working
    and machine.cycle == machine.speed.cycle
    and (station == :rinser or has_bottles_to_spare(line, station, jam))
}

// It's the machine that covers what has the filler stopped, or none if no machine does.
pub spec fn names_the_cover(line: Line, cover: Station?) -> Bool {
  every station: Station {
    (cover == station) == (line.stopped_by() is some(jam) and covers(line, station, jam))
  }
}

// A jam is charged for every tick in which it holds the filler up uncovered, and for no other.
pub spec fn charges_the_right_jam(before: Line, after: Line) -> Bool {
  every jam: Cause {
    is_covered = any station: Station { covers(after, station, jam) }
    if jam.is_jam() {
      (after.culprit() == jam) == (holds_filler_up(before, jam) and not is_covered)
    }
  }
}

// A jam holds the filler up in this tick, and this machine covers it.
spec fn is_covering(before: Line, after: Line, station: Station) -> Bool {
  any jam: Cause { holds_filler_up(before, jam) and covers(after, station, jam) }
}

// The ticks that a covered jam is let off go to the bottleneck, for being slow.
pub spec fn charges_the_cover(before: Line, after: Line) -> Bool {
  every station: Station {
    if is_covering(before, after, station) { after.culprit() == Cause { station } }
  }
}

// The queue from the filler ends at this machine, which is running at under 60 a minute, and is
// slower than all of those that are waiting for it.
pub spec fn is_holding_queue_back(line: Line, at: Int) -> Bool {
  require 2 <= at < 5

  machine = line.machines[at]
  queue_reaches(line, at)
    and is_busy(machine)
    and machine.cycle > rated_cycle
    and every waiting in 1..at { machine.cycle > line.machines[waiting].cycle }
}

// The rinser slows the filler if that has run out, and it was slow in the six seconds that a bottle
// takes to cross. A machine after the filler does while it holds the queue back, or is slower still
// than one before it that does. The filler never waits on itself.
pub spec fn slows_filler(before: Line, after: Line, station: Station) -> Bool {
  if station == :rinser {
    return not before.conveyors[0].has_bottle_ready()
      and before.rinser_kept_up < 6 * ticks_per_second
  }

  blamed = Int(station)
  any at in 2..=blamed {
    is_holding_queue_back(before, at)
      and (at == blamed or after.machines[blamed].cycle > before.machines[at].cycle)
  }
}

// A machine is only charged for being slow while it slows the filler, or is covering a jam.
pub spec fn only_calls_slow_machines_slow(before: Line, after: Line) -> Bool {
  cause = after.culprit() else return true
  cause.is_jam()
    or slows_filler(before, after, cause.station)
    or is_covering(before, after, cause.station)
}

// It's set to under 60 a minute, or is still at work on a bottle that it began that slowly.
pub spec fn lags(machine: Machine) -> Bool {
  machine.speed.per_minute() < 60 or (machine.activity == :working and machine.cycle > rated_cycle)
}

// A machine after the filler that's set to 60 a minute or more is never charged for being slow,
// unless it's still at work on a bottle that it began more slowly.
pub spec fn spares_machines_that_keep_up(line: Line) -> Bool {
  cause = line.culprit() else return true
  cause.is_jam() or cause.station == :rinser or lags(line.machine(cause.station))
}
