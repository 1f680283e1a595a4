// The jams that happen by themselves. A machine wears as it works, and sooner if it's run fast.
import random
import ./machine { Machine }

// In units of a Speed's wear. At 75 a minute, a machine goes 50 to 200 bottles between jams.
const shortest_life = 2400
const longest_life = 9600

// Each machine has its own random numbers, so how one is run doesn't change another's luck.
pub type Wear { luck: random.Rng, life_left: Int, is_overdue: Bool = false }

pub fn Wear.new(seed: Int, machine_number: Int) -> Wear {
  var luck = random.stream(seed, machine_number)

  // The shift before has used up some of each machine's life.
  life_left = luck.between(shortest_life, longest_life) / 2
  Wear { luck, life_left }
}

// Adds the wear of the machine's last tick, and returns true if that makes it jam.
pub fn Wear.gives_out(edit self, machine: Machine) -> Bool {
  if machine.activity == :working { @life_left -= machine.speed.wear }
  was_overdue = replace(edit @is_overdue, false)
  if @life_left > 0 { return was_overdue }
  @life_left = @luck.between(shortest_life, longest_life)
  true
}

// The last jam that fell due couldn't strike, so it does in the next tick.
pub fn Wear.put_off(edit self) { @is_overdue = true }
