// The state that a machine shows. A machine that's faster than the filler waits a moment for every
// bottle, and a lamp that showed each such wait would only flicker.
import ./machine { Machine }
import ./plant { Cause, Speed, Station, rated_cycle }

pub table State | title: Str {
  running       | "Running"
  starved       | "Starved"
  blocked       | "Blocked"
  broken        | "Broken"
}

pub type Lamp {
  pub readonly state: State = :running,
  pub readonly cause: Cause? = none,
  // The ticks since the machine finished its last bottle.
  waited: Int = 0,
}

// As a shift starts, the machines after the filler are waiting for their first bottle.
pub fn Lamp.new(station: Station) -> Lamp {
  if station is :rinser | :filler { return Lamp {} }
  Lamp { state: :starved, cause: Cause { station: Station.all[Int(station) - 1] } }
}

// A wait shows as soon as it holds the machine below the filler's rated speed.
pub fn Lamp.watch(edit self, machine: Machine) {
  claim (@state == :broken) == machine.is_broken()

  if machine.activity == :working {
    if @state == :broken or (machine.progress == 1 and not @will_wait_again(machine)) {
      self = Lamp {}
    }

    @waited = 0
    return
  }

  @waited += 1
  if machine.is_broken() {
    (@state, @cause) = (:broken, machine.broken_by())
  } else if @state == :broken or machine.cycle + @waited > rated_cycle {
    @state = if machine.activity is :blocked(_) { :blocked } else { :starved }
    @cause = machine.activity.idle_for()
  }
}

// The line may be paused when a jam is undone, so the lamp can't wait for the next tick. It shows
// what else the machine was waiting for, if anything.
pub fn Lamp.forget(edit self, jam: Cause, machine: Machine) {
  if @state != :broken or @cause != jam { return }
  (@state, @cause) = match machine.activity {
    :starved(cause) => (State.starved, some(cause))
    :blocked(cause) => (State.blocked, some(cause))
    :working | :jammed(_) => (State.running, none)
  }
}

// A slow neighbor makes a machine wait a little for every bottle, so its lamp stays on in between.
fn Lamp.will_wait_again(self, machine: Machine) -> Bool {
  cause = @cause else return false
  not cause.is_jam() and @waited > 0 and rated_cycle < machine.cycle + @waited <= Speed.crawl.cycle
}
