// A shift played again from its journal, with some of its troubles put right.
import ./blame
import ./journal { Change, Entry, age, runs_to, tells_of }
import ./line { Line }
import ./mechanic { Mechanic }
import ./plant { Cause, Station }
import ./shift { Shift }

pub type Fix = no_jams(Station) | usual_speed(Station) | sent_at_once | mechanic_at_each

// Who mends the jams. With `as_it_was`, the journal says when each one goes.
type Crew = as_it_was | one(Mechanic) | one_each(List<Mechanic>)

fn crew_for(fixes: [Fix]) -> Crew {
  if fixes.has(:mechanic_at_each) { return :one_each(Station.all.map(post => Mechanic(post))) }
  if fixes.has(:sent_at_once) { :one(Mechanic(:filler)) } else { :as_it_was }
}

// A slip is a jam that was undone. This says whether the last to strike each machine is one.
type Slips = [Bool; 5]

// Whether a machine's jam ends in an undo, given the entries that come after it.
fn ends_in_undo(station: Station, later: [Entry]) -> Bool {
  ending =
    later.first_where(entry => entry.change == :mend(station) or entry.change == :undo_jam(station))
  ending?.change == :undo_jam(station)
}

// A replay's own crew may still have an older jam to mend when a slip strikes. The slip is then
// dropped, and its undo mustn't take that jam.
fn still_happens(change: Change, fixes: [Fix], slips: Slips) -> Bool {
  has_own_crew = fixes.has(:sent_at_once) or fixes.has(:mechanic_at_each)
  match change {
    :set_speed(station, _) => not fixes.has(:usual_speed(station))
    :jam(station) => not fixes.has(:no_jams(station))
    :mend(_) => not has_own_crew
    :undo_jam(station) => not has_own_crew or slips[Int(station)]
  }
}

// The line as it would have stood after `ticks`, with all of these fixes.
pub fn replay(entries: [Entry], ticks: Int, fixes: [Fix]) -> Line {
  // A replay with no fix is the shift itself, down to each bottle and each charge.
  claim every shift: Shift {
    if fixes.is_empty() and entries == shift.journal.entries and ticks == age(shift.line) {
      identical(result, shift.line)
    }
  } by {
    journal.is_in_order(entries, shift.line)
    journal.tells_of_one_line(entries, result, shift.line)
  }

  claim is_fixed(result, fixes)

  var line = Line(), crew = crew_for(fixes), slips = [false; 5]
  for at, entry in entries {
    invariant is_fixed(line, fixes)
    invariant if runs_to(entries, ticks) {
      age(line) == (if at == 0 { 0 } else { entries[at - 1].tick })
    }

    // With no fix, the line is always what the entries so far make it.
    invariant if runs_to(entries, ticks) and fixes.is_empty() {
      crew is :as_it_was and tells_of(entries[..at], line)
    }

    crew.run_until(edit line, entry.tick, slips)
    spec before = line
    if entry.change is :jam(station) and line.machine(station).jam is none {
      slips[Int(station)] = ends_in_undo(station, entries[at + 1..])
    }

    if still_happens(entry.change, fixes, slips) { entry.change.make(edit line) }

    proof if runs_to(entries, ticks) and fixes.is_empty() {
      journal.follows_a_change(entries[..at + 1], before, line)
    }
  }

  crew.run_until(edit line, ticks, slips)
  line
}

// A machine that's spared its jams has never been broken, and one that's kept to its speed is at
// 75, or the filler at 60.
spec fn is_fixed(line: Line, fixes: [Fix]) -> Bool {
  every station: Station {
    usual = if station == :filler { 60 } else { 75 }
    (if fixes.has(:no_jams(station)) { has_never_jammed(line, station) })
      and (if fixes.has(:usual_speed(station)) {
        line.machine(station).speed.per_minute() == usual
      })
  }
}

spec fn has_never_jammed(line: Line, station: Station) -> Bool {
  line.machine(station).jam is none and every jam: Cause {
    if jam.station == station { line.downtime(jam) == 0 }
  }
}

spec fn adds_no_trouble(before: Line, after: Line) -> Bool {
  blame.has_same_speeds(before, after) and every station: Station {
    if has_never_jammed(before, station) { has_never_jammed(after, station) }
  }
}

fn Crew.run_until(edit self, edit line: Line, end: Int, slips: Slips) {
  claim adds_no_trouble(old line, line)
  claim age(line) == max(age(old line), end)
  claim if old self is :as_it_was { self is :as_it_was and has_only_run(old line, line) }

  for tick in line.ticks()..end {
    invariant age(line) == tick and adds_no_trouble(old line, line)

    spec before = line
    line.tick()
    prove every entries: [Entry] {
      if tells_of(entries, before) { tells_of(entries, line) }
    } by {
      journal.needs_no_entry_for_a_tick(entries, before, line)
    }

    @work(edit line, slips)
  }
}

// Only time has passed, so a journal that told of the line before still does.
spec fn has_only_run(before: Line, after: Line) -> Bool {
  every entries: [Entry] {
    if tells_of(entries, before) { tells_of(entries, after) }
  }
}

fn Crew.work(edit self, edit line: Line, slips: Slips) {
  claim age(line) == age(old line) and adds_no_trouble(old line, line)
  claim if old self is :as_it_was { self is :as_it_was and identical(line, old line) }

  // No mechanic mends a slip, and the only one neither walks nor works unless it's for another jam.
  claim every station: Station {
    if slips[Int(station)] { line.machine(station).jam == (old line).machine(station).jam }
  }

  claim if old self is :one(was) and self is :one(now) and now != was {
    (old line).machine(now.post).jam is not none and not slips[Int(now.post)]
  }

  match edit self {
    :as_it_was => {}
    :one(mechanic) => if oldest_jam(line, slips) is some(station) {
      mechanic.send_to(station)
      mechanic.tick(edit line)
    }
    :one_each(mechanics) => for edit mechanic in mechanics {
      if not slips[Int(mechanic.post)] { mechanic.tick(edit line) }
    }
  }
}

// The oldest that isn't a slip. Jams are numbered in the order that they strike.
fn oldest_jam(line: Line, slips: Slips) -> Station? {
  jams = Station.all.filter_map(station => {
    if slips[Int(station)] { none } else { some((try line.machine(station).jam, station)) }
  })

  jams.min_by(((number, _)) => number)?.1
}
