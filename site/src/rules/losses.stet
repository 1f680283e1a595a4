// The lost output, ranked by cause. It's counted in tenths of a bottle, which is a tick's worth.
import ./line { Line }
import ./plant { Cause, Station, rated_cycle }

pub type Kind = jams | pace | rejects
pub data Source { station: Station, kind: Kind }
pub data Loss { source: Source, tenths: Int }

pub fn source_of(cause: Cause) -> Source {
  Source { station: cause.station, kind: if cause.is_jam() { :jams } else { :pace } }
}

// What the filler could have made flat out, leaving aside the bottle that's in it.
pub fn potential(line: Line) -> Int { line.ticks() - line.machine(:filler).progress }

pub fn total(line: Line) -> Int { ranked(line).sum(loss => loss.tenths) }

// The filler's idle ticks that have been charged to one kind of cause.
pub fn idle_for(line: Line, kind: Kind) -> Int {
  line.charges.keys()
    .filter(cause => source_of(cause).kind == kind)
    .sum(cause => line.charged(cause))
}

pub fn ranked(line: Line) -> List<Loss> {
  // The losses make up the whole difference between what the filler could have made, and the good
  // bottles that are packed or on their way.
  claim result.sum(loss => loss.tenths) == shortfall(line)
  claim every at in 1..result.size { result[at - 1].tenths >= result[at].tenths }

  totals = by_source(line)
  (sources, amounts) = (totals.keys(), totals.values())
  var losses = List<Loss>()
  for at, tenths in amounts {
    if tenths != 0 { losses.push(Loss { source: sources[at], tenths }) }
  }

  losses.sort_by(loss => -loss.tenths)
  losses
}

spec fn shortfall(line: Line) -> Int {
  on_their_way = line.machines[2..].sum(machine => machine.held())
    + line.conveyors[1..].sum(belt => belt.bottles.size)
  line.worked + line.idle - line.machines[1].progress - (line.packed + on_their_way) * rated_cycle
}

fn by_source(line: Line) -> Map<Source, Int> {
  claim result.values().sum() == shortfall(line)

  var totals = Map<Source, Int>()
  (causes, charges) = (line.charges.keys(), line.charges.values())
  for at, ticks in charges {
    invariant totals.values().sum() == charges[..at].sum()

    totals.get_or_insert(source_of(causes[at]), 0) += ticks
  }

  totals.get_or_insert(Source { station: :filler, kind: :pace }, 0) += line.turned_down
  for at, machine in line.machines {
    invariant totals.values().sum()
      == line.idle
        + line.turned_down
        + line.machines[..at].sum(earlier => earlier.rejected) * rated_cycle

    source = Source { station: machine.station, kind: :rejects }
    totals.get_or_insert(source, 0) += machine.rejected * rated_cycle
  }

  totals
}
