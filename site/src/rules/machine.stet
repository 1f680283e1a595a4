// One machine, which works on one bottle at a time and always knows why it's waiting.
import ./plant { Cause, Speed, Station }

// What a machine did in a tick. There's no way to be idle without a cause, or with two.
pub type Activity = working | starved(Cause) | blocked(Cause) | jammed(Cause)

pub fn Activity.idle_for(self) -> Cause? {
  match self {
    :working => none
    :starved(cause) | :blocked(cause) | :jammed(cause) => cause
  }
}

// What went into a machine in a tick, and what came out.
pub type Output = nothing | good | reject
pub data Exchange { took: Bool = false, gave: Output = :nothing }

pub type Machine {
  pub readonly station: Station,
  pub readonly speed: Speed,
  pub readonly activity: Activity = :working,
  // The number of the jam that's in it.
  pub readonly jam: Int? = none,
  // It has spent `progress` of the `cycle` ticks that its bottle needs, or 0 if it has no bottle.
  pub readonly progress: Int = 0,
  pub readonly cycle: Int = 0,
  pub readonly rejected: Int = 0,
  // Thousandths of a reject, which build up with each bottle until they make a whole one.
  spoilage: Int = 0,
  // This is the machine itself, unless the queue for a slower one downstream has backed up to it.
  pub readonly pace_setter: Station,
}
  claim 0 <= @progress <= @cycle
  claim @progress == 0 or @cycle >= Speed.racing.cycle
  claim @rejected >= 0 and (@station != :rinser or @rejected == 0)
  claim Int(@pace_setter) >= Int(@station)

pub fn Machine.new(station: Station, speed: Speed) -> Machine {
  Machine { station, speed, pace_setter: station }
}

pub fn Machine.with_finished_bottle(station: Station, speed: Speed) -> Machine {
  Machine { ..Machine(station, speed), progress: speed.cycle, cycle: speed.cycle }
}

pub fn Machine.held(self) -> Int {
  if @progress > 0 { 1 } else { 0 }
}

// The ticks of work that the bottle in hand still needs.
pub fn Machine.ticks_to_finish(self) -> Int {
  if @progress > 0 { @cycle - @progress } else { 0 }
}

// A jam stops the hand-over, so it bites once the bottle in hand is finished.
pub fn Machine.is_broken(self) -> Bool { @jam is not none and @activity != :working }

pub fn Machine.broken_by(self) -> Cause? {
  if @is_broken() { Cause { station: @station, jam: @jam } } else { none }
}

// The bottle in hand is finished at the old speed.
pub fn Machine.set_speed(edit self, speed: Speed) { @speed = speed }

pub fn Machine.set_jam(edit self, jam: Int?) { @jam = jam }

// Once its queue has backed up to another machine, this sets that one's pace for as long as it's
// the slower, and has bottles to take. The room that a reject makes doesn't change that. Its
// setting counts as well as its last bottle, since it takes no new one while it's stopped.
pub fn Machine.still_paces(self, other: Machine) -> Bool {
  min(@cycle, @speed.cycle) > other.cycle and @activity is not :starved(_)
}

pub fn Machine.set_own_pace(edit self) { @pace_setter = @station }

// What to blame if the conveyor that leads to this machine is full.
pub fn Machine.hold_up(self) -> Cause {
  match @activity {
    :blocked(cause) | :jammed(cause) => cause
    :working | :starved(_) => Cause { station: @pace_setter }
  }
}

// What to blame if the stretch of belt that's now leaving this machine arrives empty.
pub fn Machine.mark(self) -> Cause {
  match @activity {
    :starved(cause) | :jammed(cause) if cause.is_jam() => cause
    else => Cause { station: @station }
  }
}

// Runs one tick. `shortage` says why there's no bottle to take, and `blockage` why there's no room
// to put one down. A jam is blamed only if the machine could otherwise have gone on.
pub fn Machine.run(edit self, shortage: Cause?, blockage: Cause?) -> Exchange {
  // A bottle takes the time that the machine was set to when it was taken.
  claim @cycle == if result.took { @speed.cycle } else { old @cycle }

  if 0 < @progress < @cycle {
    @progress += 1
    @activity = :working
    return Exchange {}
  }

  if @progress > 0 and blockage is some(cause) {
    @activity = match shortage {
      some(slow_supply) if cause.is_jam() and not slow_supply.is_jam() => :starved(slow_supply)
      else => :blocked(cause)
    }

    return Exchange {}
  }

  gave = if @progress > 0 and @jam is none { @release() } else { Output.nothing }
  if shortage is some(cause) {
    @activity = :starved(cause)
  } else if @jam is not none {
    @activity = :jammed(Cause { station: @station, jam: @jam })
  } else {
    @activity = :working
    @progress = 1
    @cycle = @speed.cycle
  }

  Exchange { took: @activity == :working, gave }
}

fn Machine.release(edit self) -> Output {
  @progress = 0
  @pace_setter = match @activity {
    :blocked(cause) if not cause.is_jam() and Int(cause.station) > Int(@station) => cause.station
    else => @pace_setter
  }

  // Water can't spoil an empty bottle.
  if @station == :rinser { return :good }
  @spoilage += @speed.rejects_per_thousand
  if @spoilage < 1000 { return :good }
  @spoilage -= 1000
  @rejected += 1
  :reject
}
