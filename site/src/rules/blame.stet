// The rules on what may be charged, in words for the claims of Line and Shift to share. Each
// compares the line before and after a tick or an order.
import ./line { Line }
import ./machine { Machine }
import ./plant { Cause }

// No bottle has moved and nothing has been entered in the books. Only speeds and jams may differ.
pub spec fn is_same_moment(before: Line, after: Line) -> Bool {
  identical(after.charges, before.charges)
    and identical(after.downtimes, before.downtimes)
    and (after.worked, after.idle, after.turned_down)
      == (before.worked, before.idle, before.turned_down)
    and (after.fed, after.filled, after.packed) == (before.fed, before.filled, before.packed)
    and identical(after.conveyors, before.conveyors)
    and every at in 0..5 { has_same_work(before.machines[at], after.machines[at]) }
}

spec fn has_same_work(before: Machine, after: Machine) -> Bool {
  after.progress == before.progress
    and after.cycle == before.cycle
    and after.activity == before.activity
    and after.pace_setter == before.pace_setter
    and after.rejected == before.rejected
}

// One tick has passed. If the filler stood idle, exactly one cause is charged it, and otherwise
// none.
pub spec fn charges_one_tick(before: Line, after: Line) -> Bool {
  idle = if after.machines[1].activity == :working { 0 } else { 1 }
  after.idle == before.idle + idle
    and after.worked == before.worked + 1 - idle
    and every cause: Cause {
      after.charged(cause) == before.charged(cause) + (if after.culprit() == cause { 1 } else { 0 })
    }
}

// From upstream, a jam has reached the filler when the bottles have run out, and it's that jam's
// gap that has arrived. From downstream, it's when every conveyor between the two is full.
pub spec fn has_reached_filler(line: Line, jam: Cause) -> Bool {
  if jam.station == :rinser {
    not line.conveyors[0].has_bottle_ready() and line.conveyors[0].marks[0] == jam
  } else {
    line.machine(jam.station).jam == jam.jam
      and every at in 1..Int(jam.station) { line.conveyors[at].is_full() }
  }
}

// It has happened and been mended, and its gap has gone.
pub spec fn is_over(line: Line, jam: Cause) -> Bool {
  jam.jam is some(number) and number <= line.jam_count and not line.may_yet_charge(jam)
}

// A jam that's over stays over, and is never charged again.
pub spec fn leaves_old_jams_alone(before: Line, after: Line) -> Bool {
  every jam: Cause {
    if is_over(before, jam) {
      is_over(after, jam) and after.charged(jam) == before.charged(jam)
    }
  }
}
