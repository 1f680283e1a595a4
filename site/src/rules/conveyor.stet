// A belt between two machines. Bottles ride along it, and queue at its far end.
import ./plant { Cause }

pub const capacity = 20

// The belt moves one step in each tick, and a bottle takes up this many steps.
pub const bottle_width = 3
pub const length = capacity * bottle_width

pub data Bottle { position: Int, has_moved: Bool = false }

pub type Conveyor {
  // The bottle that's furthest along comes first.
  pub readonly bottles: List<Bottle>,
  // Each step of belt is marked, as it leaves a machine, with what to blame if it arrives empty. So
  // a gap still names its cause after the machine has been mended. The far end comes first.
  pub readonly marks: List<Cause>,
}
  claim @bottles.size <= capacity
  claim @marks.size == length

// Every bottle is on the belt, and no two overlap.
pub spec fn Conveyor.is_spaced(self) -> Bool {
  every behind, bottle in @bottles {
    0 <= bottle.position <= length - behind * bottle_width and every ahead in 0..behind {
      bottle.position + (behind - ahead) * bottle_width <= @bottles[ahead].position
    }
  }
}

// The bottle is at a mark's step of the belt, or less than `reach` steps ahead of it.
pub spec fn is_just_ahead(bottle: Bottle, mark: Int, reach: Int) -> Bool {
  length - mark <= bottle.position < length - mark + reach
}

// Each bottle has moved one step, unless it had already reached its place in the queue.
pub spec fn has_advanced(before: Conveyor, after: Conveyor) -> Bool {
  after.bottles.size == before.bottles.size
    and if before.is_spaced() {
      every place, bottle in after.bottles {
        bottle.position == min(before.bottles[place].position + 1, length - place * bottle_width)
      }
    }
}

pub fn Conveyor.empty(mark: Cause) -> Conveyor {
  Conveyor { bottles: [], marks: List.filled(length, mark) }
}

pub fn Conveyor.full(mark: Cause) -> Conveyor {
  claim result.is_spaced() and every bottle in result.bottles { bottle.position >= bottle_width }
  claim result.is_full()
  claim every at in 0..length {
    is_just_ahead(result.bottles[at / bottle_width], at, bottle_width)
  }

  bottles = List.filled_by(capacity, place => Bottle { position: length - place * bottle_width })
  Conveyor { bottles, marks: List.filled(length, mark) }
}

pub fn Conveyor.is_full(self) -> Bool { @bottles.size == capacity }

pub fn Conveyor.has_bottle_ready(self) -> Bool {
  @bottles.size > 0 and @bottles[0].position == length
}

// Why there's no bottle for the next machine to take, or none if there is one.
pub fn Conveyor.shortage(self) -> Cause? {
  if @has_bottle_ready() { none } else { @marks[0] }
}

// The stretches of belt that jams have left empty, each from one position to another.
pub fn Conveyor.gaps(self) -> List<(Int, Int)> {
  var gaps = List<(Int, Int)>()
  for position in 0..length {
    if not @marks[length - 1 - position].is_jam() { continue }
    if gaps.last() is some((_, end)) and end == position {
      gaps[gaps.size - 1].1 += 1
    } else {
      gaps.push((position, position + 1))
    }
  }

  gaps
}

pub fn Conveyor.load(edit self) {
  proved require not @is_full()

  @bottles.push(Bottle { position: 0 })
}

pub fn Conveyor.unload(edit self) {
  proved require @has_bottle_ready()

  _ = @bottles.remove(0)
}

// Moves the belt one step. It slides under the bottles that have nowhere to go.
pub fn Conveyor.advance(edit self, mark: Cause) {
  claim has_advanced(old self, self)
  claim @marks == (old @marks)[1..] + [mark]

  var limit = length
  for edit bottle in @bottles {
    bottle.has_moved = bottle.position < limit
    if bottle.has_moved { bottle.position += 1 }
    limit = bottle.position - bottle_width
  }

  _ = @marks.remove(0)
  @marks.push(mark)
}
