// The lost output, ranked by cause. It's counted in tenths of a bottle, which is a tick's worth.
import ./line { Line }
import ./plant { Cause, Station, rated_cycle }

pub type Kind = jams | pace | rejects
pub data Source { station: Station, kind: Kind }
pub data Loss { source: Source, tenths: Int }

pub fn source_of(cause: Cause) -> Source {
  Source { station: cause.station, kind: if cause.is_jam() { :jams } else { :pace } }
}

// What the filler could have made flat out, leaving aside the bottle that's in it.
pub fn potential(line: Line) -> Int {
  claim result == line.filled * rated_cycle + line.turned_down + line.idle

  line.ticks() - line.machine(:filler).progress
}

pub fn total(line: Line) -> Int {
  claim result == shortfall(line)

  ranked(line).sum(loss => loss.tenths)
}

// The filler's idle ticks that have been charged to one kind of cause.
pub fn idle_for(line: Line, kind: Kind) -> Int {
  claim result == line.charges.entry_list()
    .sum(charge => if is_of_kind(charge.key, kind) { charge.value } else { 0 })

  line.charges.keys()
    .filter(cause => source_of(cause).kind == kind)
    .sum(cause => line.charged(cause))
}

// The three sums under "It all adds up", in the very figures that the page prints.
pub proof fn it_all_adds_up(line: Line) {
  claim potential(line) == (line.packed + line.past_filler()) * 10 + total(line)
  claim line.fed == line.packed + line.on_line() + line.rejected()
  claim line.idle == idle_for(line, :jams) + idle_for(line, :pace)
}

pub fn ranked(line: Line) -> List<Loss> {
  // The losses make up the whole difference between what the filler could have made, and the good
  // bottles that are packed or on their way.
  claim result.sum(loss => loss.tenths) == shortfall(line)
  claim every at in 1..result.size { result[at - 1].tenths >= result[at].tenths }

  // Each source that has lost something has one row, which has all that it lost and nothing else.
  claim every loss in result {
    loss.tenths == lost_to(line, loss.source) and loss.tenths > 0
  }

  claim every source: Source {
    result.count(loss => loss.source == source) == if lost_to(line, source) == 0 { 0 } else { 1 }
  }

  totals = by_source(line)
  (sources, amounts) = (totals.keys(), totals.values())
  var losses = List<Loss>()
  for at, tenths in amounts {
    if tenths != 0 { losses.push(Loss { source: sources[at], tenths }) }
  }

  losses.sort_by(loss => -loss.tenths)
  losses
}

spec fn shortfall(line: Line) -> Int {
  on_their_way = line.machines[2..].sum(machine => machine.held())
    + line.conveyors[1..].sum(belt => belt.bottles.size)
  line.worked + line.idle - line.machines[1].progress - (line.packed + on_their_way) * rated_cycle
}

// These say what belongs in a row without calling source_of, so that a slip there is caught.
spec fn is_of_kind(cause: Cause, kind: Kind) -> Bool {
  if cause.jam is none { kind == :pace } else { kind == :jams }
}

spec fn share(cause: Cause, ticks: Int, source: Source) -> Int {
  if cause.station == source.station and is_of_kind(cause, source.kind) { ticks } else { 0 }
}

spec fn lost_to(line: Line, source: Source) -> Int {
  idle = line.charges.entry_list().sum(charge => share(charge.key, charge.value, source))
  match source.kind {
    :rejects => line.machine(source.station).rejected * 10
    :pace if source.station == :filler => idle + line.turned_down
    else => idle
  }
}

fn by_source(line: Line) -> Map<Source, Int> {
  claim result.values().sum() == shortfall(line)
  claim every source: Source { (result.get(source) else 0) == lost_to(line, source) }

  var totals = Map<Source, Int>()
  (causes, charges) = (line.charges.keys(), line.charges.values())
  for at, ticks in charges {
    invariant totals.values().sum() == charges[..at].sum()
    invariant every source: Source {
      (totals.get(source) else 0)
        == line.charges.entry_list()[..at].sum(charge => share(charge.key, charge.value, source))
    }

    totals.get_or_insert(source_of(causes[at]), 0) += ticks
  }

  totals.get_or_insert(Source { station: :filler, kind: :pace }, 0) += line.turned_down
  for at, machine in line.machines {
    invariant totals.values().sum()
      == line.idle
        + line.turned_down
        + line.machines[..at].sum(earlier => earlier.rejected) * rated_cycle
    invariant every row: Source {
      (totals.get(row) else 0)
        == if row.kind == :rejects and Int(row.station) >= at { 0 } else { lost_to(line, row) }
    }

    source = Source { station: machine.station, kind: :rejects }
    totals.get_or_insert(source, 0) += machine.rejected * rated_cycle
  }

  totals
}
