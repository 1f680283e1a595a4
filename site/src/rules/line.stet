// The whole line: five machines, the four conveyors between them, and the books kept on them.
import ./blame
import ./bottleneck
import ./conveyor { Conveyor }
import ./machine { Machine }
import ./motion { is_in_step }
import ./plant { Cause, Speed, Station, rated_cycle }

pub type Line {
  // Conveyor n leads from machine n to the next. The rinser is machine 0, and the filler is 1.
  pub readonly machines: [Machine; 5],
  pub readonly conveyors: [Conveyor; 4],
  pub readonly fed: Int,
  pub readonly filled: Int = 0,
  pub readonly packed: Int = 0,
  pub readonly jam_count: Int = 0,
  // The ticks that the filler has worked and stood idle, and the idle ones by their cause.
  pub readonly worked: Int = 0,
  pub readonly idle: Int = 0,
  pub readonly charges: Map<Cause, Int> = Map(),
  // The bottleneck, if it was charged for the last tick in place of a jam.
  pub readonly covered_by: Station? = none,
  // The ticks that each jam has kept its machine broken.
  pub readonly downtimes: Map<Cause, Int> = Map(),
  // The extra ticks that the filler has spent on bottles because it was turned down.
  pub readonly turned_down: Int = 0,
  // The ticks since the rinser last had a bottle at under 60 a minute, up to a belt's length.
  pub readonly rinser_kept_up: ProofOnly<Int> = proof_only(conveyor.length),
}
  claim 0 <= @rinser_kept_up <= conveyor.length
  claim every at in 0..5 { Int(@machines[at].station) == at }
  claim every mark in @conveyors[0].marks { mark.station == :rinser }
  claim @machines[0].activity is not :starved(_)
  claim every at in 0..5 { (@machines[at].jam else @jam_count) <= @jam_count }
  // Bottles fed in always equal those packed, rejected and still on the line.
  claim @fed == @packed + rejects(@machines) + bottles_in(@machines, @conveyors)
  // The filler's idle ticks are all charged, and its other ticks all went into bottles.
  claim @idle == @charges.values().sum()
  claim @worked == @filled * rated_cycle + @turned_down + @machines[1].progress
  // No loss is negative, since the filler never beats its rating.
  claim every _, ticks in @charges { ticks > 0 }
  claim @turned_down >= 0 and @machines[1].speed.cycle >= rated_cycle
  claim @machines[1].progress == 0 or @machines[1].cycle >= rated_cycle
  // Every bottle has been filled, unless it's yet to leave the filler.
  claim @fed == @machines[0].held() + @conveyors[0].bottles.size + @machines[1].held() + @filled
  // No jam is charged more than it lasted, even counting a gap that's yet to reach the filler.
  claim every cause: Cause {
    if cause.is_jam() {
      @charged(cause) + @conveyors[0].marks.count(mark => mark == cause) <= @downtime(cause)
    }
  }
  // Only a tick moves a bottle or touches the books, so no charge is ever moved.
  claim every pub method except [tick] { blame.is_same_moment(old self, self) }
  claim every method except [set_speed] { blame.has_same_speeds(old self, self) }
  claim every pub method { blame.leaves_old_jams_alone(old self, self) }
  claim every pub method {
    if is_in_step(old self) { is_in_step(self) }
  }

spec fn rejects(machines: [Machine]) -> Int { machines.sum(machine => machine.rejected) }

spec fn bottles_in(machines: [Machine], conveyors: [Conveyor]) -> Int {
  machines.sum(machine => machine.held()) + conveyors.sum(belt => belt.bottles.size)
}

// A shift starts with a conveyor of rinsed bottles waiting, so no time is lost to starting up.
pub fn Line.new() -> Line {
  claim is_in_step(result)

  Line {
    machines: [
      Machine.with_finished_bottle(:rinser, :brisk),
      Machine(:filler, :rated),
      Machine(:capper, :brisk),
      Machine(:labeler, :brisk),
      Machine(:packer, :brisk),
    ],
    conveyors: [
      Conveyor.full(Cause { station: :rinser }),
      Conveyor.empty(Cause { station: :filler }),
      Conveyor.empty(Cause { station: :capper }),
      Conveyor.empty(Cause { station: :labeler }),
    ],
    fed: conveyor.capacity + 1,
  }
}

pub fn Line.machine(self, station: Station) -> read Machine { @machines[Int(station)] }

pub fn Line.rejected(self) -> Int {
  claim result == rejects(@machines)

  @machines.sum(machine => machine.rejected)
}

pub fn Line.on_line(self) -> Int {
  claim result == bottles_in(@machines, @conveyors)

  @machines.sum(machine => machine.held()) + @conveyors.sum(belt => belt.bottles.size)
}

// The bottles that have left the filler, and are yet to be packed or rejected.
pub fn Line.past_filler(self) -> Int {
  claim result == bottles_in(@machines[2..], @conveyors[1..])

  @on_line() - @machines[0].held() - @conveyors[0].bottles.size - @machines[1].held()
}

pub fn Line.ticks(self) -> Int { @worked + @idle }

pub fn Line.charged(self, cause: Cause) -> Int { @charges.get(cause) else 0 }

pub fn Line.downtime(self, jam: Cause) -> Int { @downtimes.get(jam) else 0 }

// What the filler stood idle for in the last tick, or none if it worked.
pub fn Line.stopped_by(self) -> Cause? { @machine(:filler).activity.idle_for() }

// What was charged for the last tick. That's what stopped the filler, unless it's a covered jam.
pub fn Line.culprit(self) -> Cause? {
  if @covered_by is some(station) { Cause { station } } else { @stopped_by() }
}

// A speed that the machine can't reach is ignored.
pub fn Line.set_speed(edit self, station: Station, speed: Speed) {
  if speed.cycle >= station.top_speed().cycle { @machines[Int(station)].set_speed(speed) }
}

// Returns the new jam, or none if the machine already has one.
pub fn Line.jam(edit self, station: Station) -> Cause? {
  if @machine(station).jam is not none { return none }
  @jam_count += 1
  @machines[Int(station)].set_jam(@jam_count)
  Cause { station, jam: @jam_count }
}

pub fn Line.mend(edit self, station: Station) { @machines[Int(station)].set_jam(none) }

// Whether a jam is still in its machine, or has left a gap that's on its way to the filler.
pub fn Line.may_yet_charge(self, jam: Cause) -> Bool {
  @machine(jam.station).jam == jam.jam or @conveyors[0].marks.has(jam)
}

pub fn Line.tick(edit self) {
  claim blame.charges_one_tick(old self, self)
  claim blame.times_each_jam(old self, self)
  claim if is_in_step(old self) { blame.leaves_a_gap(old self, self) }
  claim if is_in_step(old self) { blame.charges_the_right_jam(old self, self) }
  claim if is_in_step(old self) { blame.charges_the_cover(old self, self) }
  claim if is_in_step(old self) { blame.only_calls_slow_machines_slow(old self, self) }
  claim if is_in_step(old self) { blame.spares_machines_that_keep_up(self) }

  // Time alone neither starts a jam nor ends one.
  claim @jam_count == old @jam_count
  claim every at in 0..5 { @machines[at].jam == (old @machines)[at].jam }

  // A machine with a jam finishes its bottle, and then stands broken.
  claim every at in 0..5 {
    (was, now) = ((old @machines)[at], @machines[at])
    if was.jam is not none {
      now.ticks_to_finish() == max(was.ticks_to_finish() - 1, 0)
        and now.is_broken() == (was.ticks_to_finish() == 0)
    }
  }

  // A jam that the conveyors are still absorbing is charged nothing.
  claim if @culprit() is some(cause) and cause.is_jam() {
    blame.has_reached_filler(old self, cause)
  }

  // Once a jam is over and its gap has gone, it's never charged again.
  claim every cause: Cause {
    if cause.is_jam() and not old @may_yet_charge(cause) {
      not @may_yet_charge(cause) and @culprit() != cause
    }
  }

  @run_machines()
  @covered_by = bottleneck.covering(self)
  spec run = self
  @close_tick()
  proof if is_in_step(old self) {
    motion.blame_follows_the_queue(old self, run)
    motion.charge_follows_the_blame(old self, run, self)
    motion.stays_in_step(old self, run, self)
  }
}

// The packer goes first, so that the room that one machine makes is there for the one before it.
fn Line.run_machines(edit self) {
  claim identical(@charges, old @charges) and @idle == old @idle
  claim @worked == old @worked + (if @stopped_by() is none { 1 } else { 0 })
  claim @conveyors[0].marks == old @conveyors[0].marks
  claim every at in 0..5 { @machines[at].jam == (old @machines)[at].jam }
  claim if @stopped_by() is some(cause) and cause.is_jam() {
    blame.has_reached_filler(old self, cause)
  }

  claim blame_is_current(self)
  claim motion.have_machines_run(old self, self)

  for at in reverse 0..5 {
    invariant motion.have_run_from(old self, self, at)
    invariant identical(@charges, old @charges)
      and @idle == old @idle
      and @jam_count == old @jam_count
    invariant @worked
      == old @worked + (if at <= 1 and @machines[1].activity == :working { 1 } else { 0 })
    invariant @conveyors[0].marks == old @conveyors[0].marks
    invariant identical(@downtimes, old @downtimes) and @rinser_kept_up == old @rinser_kept_up
    invariant every other in 0..5 { @machines[other].jam == (old @machines)[other].jam }

    spec from = self
    @run_machine(at)
    proof motion.turns_add_up(old self, from, self, at)
  }
}

// The rinser marks its belt with a jam only while that has it broken. The filler blames a jam only
// while that has its machine broken, or else has its gap at the filler.
spec fn blame_is_current(line: Line) -> Bool {
  rinser = line.machines[0]
  if rinser.mark().is_jam() and rinser.broken_by() != rinser.mark() { return false }
  cause = line.stopped_by() else return true
  if not cause.is_jam() { return true }
  if cause.station == :rinser { return line.conveyors[0].marks[0] == cause }
  line.machine(cause.station).broken_by() == cause
}

// Moves the belts, and enters the tick in the books.
fn Line.close_tick(edit self) {
  proved require blame_is_current(self)
  claim motion.have_belts_moved(old self, self) and @worked == old @worked
  claim @covered_by == old @covered_by

  // A jam lasts for just the ticks in which it has its machine broken.
  claim every jam: Cause {
    @downtime(jam)
      == old @downtime(jam) + (if @machine(jam.station).broken_by() == jam { 1 } else { 0 })
  }

  culprit = @culprit()
  @rinser_kept_up = proof_only(
    if @machines[0].cycle > rated_cycle { 0 } else { min(@rinser_kept_up + 1, conveyor.length) }
  )
  for at in 0..4 { @conveyors[at].advance(@machines[at].mark()) }
  for at in 0..5 {
    if @machines[at].broken_by() is some(jam) { @downtimes.get_or_insert(jam, 0) += 1 }
  }

  if culprit is some(cause) {
    @idle += 1
    @charges.get_or_insert(cause, 0) += 1
  }
}

fn Line.run_machine(edit self, at: Int) {
  proved require 0 <= at < 5
  claim motion.is_one_turn(old self, self, at)
  claim identical(@charges, old @charges) and @idle == old @idle and @jam_count == old @jam_count
  claim @worked == old @worked + (if at == 1 and @machines[1].activity == :working { 1 } else { 0 })
  claim @conveyors[0].marks == old @conveyors[0].marks
    and @machines[at].jam == (old @machines)[at].jam

  // The rinser never runs out of empties, nor the packer of crates.
  shortage = if at > 0 { @conveyors[at - 1].shortage() } else { none }
  has_room = at == 4 or not @conveyors[at].is_full()
  blockage = if has_room { none } else { some(@machines[at + 1].hold_up()) }
  spent = @machines[at].progress
  exchange = @machines[at].run(shortage, blockage)
  pace_setter = Int(@machines[at].pace_setter)
  if not @machines[pace_setter].still_paces(@machines[at]) { @machines[at].set_own_pace() }
  if exchange.took {
    if at > 0 { @conveyors[at - 1].unload() } else { @fed += 1 }
  }

  if exchange.gave == :good {
    if at < 4 { @conveyors[at].load() } else { @packed += 1 }
  }

  if @machines[at].station != :filler { return }
  if @machines[at].activity == :working { @worked += 1 }
  if exchange.gave != :nothing {
    @filled += 1
    @turned_down += spent - rated_cycle
  }
}
