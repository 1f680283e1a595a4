// How the line moves in a tick, and what follows from that about the blame. It's all for the
// prover. The lemmas see the line `before` a tick, when its machines have `run`, and `after` its
// belts move.
import ./blame { is_busy, is_finished }
import ./conveyor { Bottle, Conveyor, bottle_width, is_just_ahead }
import ./line { Line }
import ./machine { Activity, Machine }
import ./plant { Cause, rated_cycle }

spec fn has_taken(machine: Machine) -> Bool {
  machine.activity == :working and machine.progress == 1
}

spec fn has_run(was: Machine, now: Machine, shortage: Cause?, blockage: Cause?) -> Bool {
  if is_busy(was) {
    return now.activity == :working and now.progress == was.progress + 1 and now.cycle == was.cycle
  }

  if is_finished(was) and blockage is some(cause) {
    wait = match shortage {
      some(supply) if cause.is_jam() and not supply.is_jam() => Activity.starved(supply)
      else => Activity.blocked(cause)
    }

    return now.activity == wait and now.progress == was.progress and now.cycle == was.cycle
  }

  if shortage is none and was.jam is none { return has_taken(now) }
  wait = match shortage {
    some(supply) => Activity.starved(supply)
    none => Activity.jammed(Cause { station: was.station, jam: was.jam })
  }

  progress = if was.jam is none { 0 } else { was.progress }
  now.activity == wait and now.progress == progress and now.cycle == was.cycle
}

spec fn shortage_at(line: Line, at: Int) -> Cause? {
  require 0 <= at < 5

  if at > 0 { line.conveyors[at - 1].shortage() } else { none }
}

spec fn has_slower_pace_setter(line: Line, at: Int) -> Bool {
  require 0 <= at < 5

  machine = line.machines[at]
  setter = line.machine(machine.pace_setter)
  Int(machine.pace_setter) == at
    or (setter.cycle > machine.cycle and setter.speed.cycle > machine.cycle)
}

spec fn less_taken(bottles: [Bottle], taker: Machine) -> [Bottle] {
  if has_taken(taker) and bottles.size > 0 { bottles[1..] } else { bottles }
}

spec fn plus_given(bottles: [Bottle], was: Machine, now: Machine) -> [Bottle] {
  has_given = is_finished(was) and now.progress <= 1 and now.rejected == was.rejected
  if has_given { bottles + [Bottle { position: 0 }] } else { bottles }
}

// One machine's turn, which only touches it and the conveyors on either side.
pub spec fn is_one_turn(from: Line, to: Line, at: Int) -> Bool {
  require 0 <= at < 5

  (was, now) = (from.machines[at], to.machines[at])
  is_blocked = at < 4 and from.conveyors[at].is_full()
  blockage = if is_blocked { some(from.machines[at + 1].hold_up()) } else { none }
  has_run(was, now, shortage_at(from, at), blockage)
    and has_slower_pace_setter(to, at)
    and (every other in 0..5 {
      other == at or identical(to.machines[other], from.machines[other])
    })
    and (every belt in 0..4 {
      belt == at - 1 or belt == at or identical(to.conveyors[belt], from.conveyors[belt])
    })
    and (at == 0 or to.conveyors[at - 1].bottles == less_taken(from.conveyors[at - 1].bottles, now))
    and (at == 4 or to.conveyors[at].bottles == plus_given(from.conveyors[at].bottles, was, now))
}

// The same turn, seen from the two ends of the round.
spec fn has_had_turn(before: Line, run: Line, at: Int) -> Bool {
  require 0 <= at < 5

  is_blocked = at < 4 and before.conveyors[at].is_full() and not has_taken(run.machines[at + 1])
  blockage = if is_blocked { some(run.machines[at + 1].hold_up()) } else { none }
  has_run(before.machines[at], run.machines[at], shortage_at(before, at), blockage)
    and has_slower_pace_setter(run, at)
}

// A conveyor loses the bottle that the next machine took, and gains any that was handed on.
spec fn has_traded(before: Line, run: Line, at: Int) -> Bool {
  require 0 <= at < 4

  kept = less_taken(before.conveyors[at].bottles, run.machines[at + 1])
  run.conveyors[at].bottles == plus_given(kept, before.machines[at], run.machines[at])
}

// The machines from `first` on have had their turns, and the others are waiting for theirs.
pub spec fn have_run_from(before: Line, line: Line, first: Int) -> Bool {
  require 0 <= first <= 5

  (every at in first..5 { has_had_turn(before, line, at) })
    and (every at in first..4 { has_traded(before, line, at) })
    and (every at in 0..first { identical(line.machines[at], before.machines[at]) })
    and (every at in 0..first - 1 { identical(line.conveyors[at], before.conveyors[at]) })
    and (first == 0
      or first == 5
      or line.conveyors[first - 1].bottles
        == less_taken(before.conveyors[first - 1].bottles, line.machines[first]))
}

pub proof fn turns_add_up(before: Line, from: Line, to: Line, at: Int) {
  require 0 <= at < 5, have_run_from(before, from, at + 1), is_one_turn(from, to, at)
  claim have_run_from(before, to, at)
}

pub spec fn have_machines_run(before: Line, run: Line) -> Bool {
  run.conveyors[0].marks == before.conveyors[0].marks
    and run.rinser_kept_up == before.rinser_kept_up
    and (every at in 0..5 { has_had_turn(before, run, at) })
    and (every at in 0..4 { has_traded(before, run, at) })
}

pub spec fn have_belts_moved(run: Line, after: Line) -> Bool {
  rinser = run.machines[0]
  kept_up = if rinser.cycle > rated_cycle { 0 } else { run.rinser_kept_up + 1 }
  identical(after.machines, run.machines)
    and after.conveyors[0].marks == run.conveyors[0].marks[1..] + [rinser.mark()]
    and after.rinser_kept_up == min(kept_up, conveyor.length)
    and (every at in 0..4 {
      conveyor.has_advanced(run.conveyors[at], after.conveyors[at])
    })
}

// The last bottle that a machine put down has been moving away for as long as it has had the next.
spec fn is_clearing(belt: Conveyor, machine: Machine) -> Bool {
  belt.is_spaced()
    and every bottle in belt.bottles { bottle.position >= min(machine.progress, bottle_width) }
}

spec fn is_packed_solid(line: Line, from: Int, to: Int) -> Bool {
  require 1 <= from <= to < 5

  every at in from..to {
    line.conveyors[at].is_full() and line.machines[at].progress > 0
  }
}

// A solid queue only moves when the machine at its head takes a bottle, so none of those behind it
// has had its own bottle for longer.
spec fn follows_its_head(line: Line, from: Int, to: Int) -> Bool {
  require 1 <= from <= to < 5

  if is_packed_solid(line, from, to) and is_busy(line.machines[to]) {
    line.machines[from].progress <= line.machines[to].progress
  }
}

// Unless this mark is a jam's, the filler will be working when it arrives, or have a bottle ready.
spec fn is_supplied(line: Line, mark: Int) -> Bool {
  require 0 <= mark < conveyor.length

  filler = line.machines[1]
  line.conveyors[0].marks[mark].is_jam()
    or (is_busy(filler) and mark < filler.cycle - filler.progress)
    or any bottle in line.conveyors[0].bottles { is_just_ahead(bottle, mark, rated_cycle) }
}

// The rinser always has a bottle, which it took as it put the last one down.
spec fn rinses_without_a_break(line: Line) -> Bool {
  (rinser, bottles) = (line.machines[0], line.conveyors[0].bottles)
  rinser.progress > 0
    and if is_busy(rinser) and rinser.cycle <= rated_cycle {
      bottles.size > 0 and bottles[bottles.size - 1].position <= rinser.progress
    }
}

// The belts have kept time with the machines. It's false partway through a tick, so it can't be a
// claim of Line's. Each of Line's public methods keeps it, and Shift claims it.
pub spec fn is_in_step(line: Line) -> Bool {
  first_on_time = conveyor.length - line.rinser_kept_up
  (every at in 0..4 { is_clearing(line.conveyors[at], line.machines[at]) })
    and rinses_without_a_break(line)
    and (every mark in first_on_time..conveyor.length { is_supplied(line, mark) })
    and every to in 2..5 {
      every from in 1..to { follows_its_head(line, from, to) }
    }
}

pub proof fn stays_in_step(before: Line, run: Line, after: Line) {
  require is_in_step(before), have_machines_run(before, run), have_belts_moved(run, after)
  claim is_in_step(after)

  prove every at in 0..4 { is_clearing(after.conveyors[at], after.machines[at]) } by {
    keeps_clearing(before, run, after, at)
  }

  prove every to in 2..5 {
    every from in 1..to { follows_its_head(after, from, to) }
  } by {
    queue_moves_as_one(before, run, from, to)
  }

  new_mark_is_supplied(before, run, after)
  prove every mark in conveyor.length - after.rinser_kept_up..conveyor.length - 1 {
    is_supplied(after, mark)
  } by {
    mark_stays_supplied(before, run, after, mark)
  }
}

proof fn new_mark_is_supplied(before: Line, run: Line, after: Line) {
  require is_clearing(before.conveyors[0], before.machines[0]), rinses_without_a_break(before)
  require have_machines_run(before, run), have_belts_moved(run, after)
  claim rinses_without_a_break(after)
  claim if after.machines[0].cycle <= rated_cycle { is_supplied(after, conveyor.length - 1) }

  prove has_had_turn(before, run, 0), has_had_turn(before, run, 1), has_traded(before, run, 0)
  prove run.conveyors[0].is_spaced()

  bottles = after.conveyors[0].bottles
  prove if after.machines[0].cycle <= rated_cycle and not after.machines[0].mark().is_jam() {
    bottles.size > 0 and is_just_ahead(bottles[bottles.size - 1], conveyor.length - 1, rated_cycle)
  }
}

// A mark rides behind the same bottle until that stops, and then slides under the queue.
proof fn mark_stays_supplied(before: Line, run: Line, after: Line, mark: Int) {
  require 0 <= mark < conveyor.length - 1, is_supplied(before, mark + 1)
  require is_clearing(before.conveyors[0], before.machines[0])
  require have_machines_run(before, run), have_belts_moved(run, after)
  claim is_supplied(after, mark)

  prove has_had_turn(before, run, 0), has_had_turn(before, run, 1), has_traded(before, run, 0)
  prove run.conveyors[0].is_spaced()

  bottles = after.conveyors[0].bottles
  if before.conveyors[0].bottles.find_where(bottle => is_just_ahead(bottle, mark + 1, rated_cycle))
      is some(found) {
    place = if has_taken(run.machines[1]) { found - 1 } else { found }

    // The filler took that bottle, or else it or the one ahead of it is now by the mark.
    prove place < 0
      or is_just_ahead(bottles[place], mark, rated_cycle)
      or (place > 0 and is_just_ahead(bottles[place - 1], mark, rated_cycle))
  }
}

// A queue that's solid now either was solid and has stood still, or has just moved up to its tail.
proof fn queue_moves_as_one(before: Line, run: Line, from: Int, to: Int) {
  require 1 <= from <= to < 5, have_machines_run(before, run), is_packed_solid(run, from, to)
  decreases to - from
  claim has_taken(run.machines[from])
    or (is_packed_solid(before, from, to) and not has_taken(run.machines[to]))

  if from < to {
    queue_moves_as_one(before, run, from + 1, to)
    prove has_had_turn(before, run, from), has_traded(before, run, from)
  }
}

proof fn keeps_clearing(before: Line, run: Line, after: Line, at: Int) {
  require 0 <= at < 4, is_clearing(before.conveyors[at], before.machines[at])
  require has_had_turn(before, run, at), has_traded(before, run, at), have_belts_moved(run, after)
  claim is_clearing(after.conveyors[at], after.machines[at])

  prove run.conveyors[at].is_spaced()
}

// So no machine is starved while the one before it is blocked.
proof fn full_belt_has_bottle_ready(belt: Conveyor, machine: Machine) {
  require is_clearing(belt, machine), is_finished(machine), belt.is_full()
  claim belt.has_bottle_ready()
}

// What the filler says that it's waiting for is the jam that holds it up, or else a slow machine.
spec fn is_traced(before: Line, run: Line) -> Bool {
  (every jam: Cause {
    if jam.is_jam() {
      (run.stopped_by() == jam) == blame.holds_filler_up(before, jam)
    }
  })
    and if run.stopped_by() is some(cause) and not cause.is_jam() {
      blame.slows_filler(before, run, cause.station)
        and (cause.station == :rinser or blame.lags(run.machine(cause.station)))
    }
}

pub proof fn blame_follows_the_queue(before: Line, run: Line) {
  require is_in_step(before), have_machines_run(before, run)
  claim is_traced(before, run)

  prove every at in 1..4 {
    if is_finished(before.machines[at]) and before.conveyors[at].is_full() {
      before.conveyors[at].has_bottle_ready()
    }
  } by {
    full_belt_has_bottle_ready(before.conveyors[at], before.machines[at])
  }

  prove has_had_turn(before, run, 1),
    has_had_turn(before, run, 2),
    has_had_turn(before, run, 3),
    has_had_turn(before, run, 4)
}

pub proof fn charge_follows_the_blame(before: Line, run: Line, after: Line) {
  require is_traced(before, run), blame.names_the_cover(run, after.covered_by)
  require have_belts_moved(run, after)
  claim blame.charges_the_right_jam(before, after)
  claim blame.charges_the_cover(before, after)
  claim blame.only_calls_slow_machines_slow(before, after)
  claim blame.spares_machines_that_keep_up(after)
}

// What was charged for a tick is still right once jams have come and gone at its end.
pub proof fn charge_outlasts_the_jams(before: Line, after: Line, later: Line) {
  require blame.is_same_moment(after, later), blame.has_same_speeds(after, later)
  require blame.charges_the_right_jam(before, after)
  require blame.charges_the_cover(before, after), blame.only_calls_slow_machines_slow(before, after)
  claim blame.charges_the_right_jam(before, later)
  claim blame.charges_the_cover(before, later)
  claim blame.only_calls_slow_machines_slow(before, later)
}
