// The whole line: five machines, the four conveyors between them, and the books kept on them.
import ./conveyor { Conveyor }
import ./machine { Machine }
import ./plant { Cause, Speed, Station, rated_cycle }

pub type Line {
  // Conveyor n leads from machine n to the next. The rinser is machine 0, and the filler is 1.
  pub readonly machines: [Machine; 5],
  pub readonly conveyors: [Conveyor; 4],
  pub readonly ticks: Int = 0,
  pub readonly fed: Int,
  pub readonly filled: Int = 0,
  pub readonly packed: Int = 0,
  pub readonly jam_count: Int = 0,
  // The ticks that the filler has stood idle, by their cause.
  pub readonly charges: Map<Cause, Int> = Map(),
  // The extra ticks that the filler has spent on bottles because it was turned down.
  pub readonly turned_down: Int = 0,
}
  claim every at in 0..5 { Int(@machines[at].station) == at }
  // Bottles fed in always equal those packed, rejected and still on the line.
  claim @fed == @packed + rejects(@machines) + bottles_in(@machines, @conveyors)
  // Each tick of the filler's went into a bottle, or else has been charged, and never both.
  claim @ticks
    == @filled * rated_cycle + @turned_down + @machines[1].progress + @charges.values().sum()
  // Every bottle has been filled, unless it's yet to leave the filler.
  claim @fed == @machines[0].held() + @conveyors[0].bottles.size + @machines[1].held() + @filled

spec fn rejects(machines: [Machine]) -> Int { machines.sum(machine => machine.rejected) }

spec fn bottles_in(machines: [Machine], conveyors: [Conveyor]) -> Int {
  machines.sum(machine => machine.held()) + conveyors.sum(belt => belt.bottles.size)
}

// A shift starts with a conveyor of rinsed bottles waiting, so no time is lost to starting up.
pub fn Line.new() -> Line {
  Line {
    machines: [
      Machine(:rinser, :brisk),
      Machine(:filler, :rated),
      Machine(:capper, :brisk),
      Machine(:labeler, :brisk),
      Machine(:packer, :brisk),
    ],
    conveyors: [
      Conveyor.full(Cause { station: :rinser }),
      Conveyor.empty(Cause { station: :filler }),
      Conveyor.empty(Cause { station: :capper }),
      Conveyor.empty(Cause { station: :labeler }),
    ],
    fed: conveyor.capacity,
  }
}

pub fn Line.machine(self, station: Station) -> read Machine { @machines[Int(station)] }

pub fn Line.rejected(self) -> Int { @machines.sum(machine => machine.rejected) }

pub fn Line.on_line(self) -> Int {
  @machines.sum(machine => machine.held()) + @conveyors.sum(belt => belt.bottles.size)
}

// The bottles that have left the filler, and are yet to be packed or rejected.
pub fn Line.past_filler(self) -> Int {
  @on_line() - @machines[0].held() - @conveyors[0].bottles.size - @machines[1].held()
}

pub fn Line.idle(self) -> Int { @charges.values().sum() }

pub fn Line.charged(self, cause: Cause) -> Int { @charges.get(cause) else 0 }

// What the filler stood idle for in the last tick, or none if it worked.
pub fn Line.culprit(self) -> Cause? { @machine(:filler).activity.idle_for() }

// A speed that the machine can't reach is ignored.
pub fn Line.set_speed(edit self, station: Station, speed: Speed) {
  if speed.cycle >= station.top_speed().cycle { @machines[Int(station)].set_speed(speed) }
}

// Returns the new jam, or none if the machine already has one.
pub fn Line.jam(edit self, station: Station) -> Cause? {
  if @machine(station).jam is not none { return none }
  @jam_count += 1
  @machines[Int(station)].set_jam(@jam_count)
  Cause { station, jam: @jam_count }
}

pub fn Line.mend(edit self, station: Station) { @machines[Int(station)].set_jam(none) }

pub fn Line.tick(edit self) {
  // An idle tick is charged to exactly one cause, and a working tick to none.
  claim every cause: Cause {
    @charged(cause) == old @charged(cause) + (if @culprit() == cause { 1 } else { 0 })
  }

  claim @ticks == old @ticks + 1

  // The packer goes first, so that the room that one machine makes is there for the one before it.
  for at in reverse 0..5 { @run_machine(at) }
  for at in 0..4 { @conveyors[at].advance(@machines[at].mark()) }
}

fn Line.run_machine(edit self, at: Int) {
  proved require 0 <= at < 5

  // The rinser never runs out of empties, nor the packer of crates.
  shortage = if at > 0 { @conveyors[at - 1].shortage() } else { none }
  blockage = if at < 4 and @conveyors[at].is_full() {
    some(@machines[at + 1].hold_up())
  } else {
    none
  }

  spent = @machines[at].progress
  exchange = @machines[at].run(shortage, blockage)
  if exchange.took {
    if at > 0 { @conveyors[at - 1].unload() } else { @fed += 1 }
  }

  if exchange.gave == :good {
    if at < 4 { @conveyors[at].load() } else { @packed += 1 }
  }

  if @machines[at].station == :filler {
    @ticks += 1
    if exchange.gave != :nothing {
      @filled += 1
      @turned_down += spent - rated_cycle
    }

    if @machines[at].activity.idle_for() is some(cause) { @charges.get_or_insert(cause, 0) += 1 }
  }
}
