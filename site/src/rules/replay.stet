// A shift played again from its journal, with some of its troubles put right.
import ./blame
import ./journal { Change, Entry, Journal, age, runs_to, tells_of }
import ./line { Line }
import ./mechanic { Mechanic }
import ./plant { Cause, Station }
import ./shift { Shift }

pub type Fix = no_jams(Station) | usual_speed(Station) | sent_at_once | mechanic_at_each

// Who mends the jams. With `as_it_was`, the journal says when each one goes.
type Crew = as_it_was | one(Mechanic) | one_each(List<Mechanic>)

fn crew_for(fixes: [Fix]) -> Crew {
  if fixes.has(:mechanic_at_each) { return :one_each(Station.all.map(post => Mechanic(post))) }
  if fixes.has(:sent_at_once) { :one(Mechanic(:filler)) } else { :as_it_was }
}

// A replay that's under way.
type Replay {
  line: Line = Line(),
  crew: Crew,
  // Whether each machine's jam is one that the shift undid, which no mechanic attends to.
  awaits_undo: [Bool; 5] = [false; 5],
}

// The line as it would have stood after `ticks`, with all of these fixes.
pub fn replay(recorded: Journal, ticks: Int, fixes: [Fix]) -> Line {
  // A replay with no fix is the shift itself, down to each bottle and each charge.
  claim every shift: Shift {
    if fixes.is_empty() and recorded.entries == shift.journal.entries and ticks == age(shift.line) {
      identical(result, shift.line)
    }
  } by {
    journal.is_in_order(recorded.entries, shift.line)
    journal.tells_of_one_line(recorded.entries, result, shift.line)
  }

  claim is_fixed(result, fixes)

  entries = recorded.entries
  var run = Replay { crew: crew_for(fixes) }
  for at, entry in entries {
    invariant is_fixed(run.line, fixes)
    invariant if runs_to(entries, ticks) {
      age(run.line) == (if at == 0 { 0 } else { entries[at - 1].tick })
    }

    // With no fix, the line is always what the entries so far make it.
    invariant if runs_to(entries, ticks) and fixes.is_empty() {
      run.crew is :as_it_was and tells_of(entries[..at], run.line)
    }

    run.play_until(entry.tick)
    spec before = run.line
    if run.still_happens(entry.change, fixes) { run.make(entry.change, recorded) }

    proof if runs_to(entries, ticks) and fixes.is_empty() {
      journal.follows_a_change(entries[..at + 1], before, run.line)
    }
  }

  run.play_until(ticks)
  run.line
}

// A replay's own mechanics may still have an older jam to mend when an undone one strikes. That one
// is then dropped, and its undo mustn't take the older jam.
fn Replay.still_happens(self, change: Change, fixes: [Fix]) -> Bool {
  match change {
    :set_speed(station, _) => not fixes.has(:usual_speed(station))
    :jam(jam) => not fixes.has(:no_jams(jam.station))
    :mend(_) => @crew is :as_it_was
    :undo_jam(jam) => @crew is :as_it_was or @awaits_undo[Int(jam.station)]
  }
}

fn Replay.make(edit self, change: Change, recorded: Journal) {
  match change {
    :jam(jam) if @line.machine(jam.station).jam is none =>
      @awaits_undo[Int(jam.station)] = recorded.was_undone(jam)
    :undo_jam(jam) => @awaits_undo[Int(jam.station)] = false
    else => {}
  }

  change.make(edit @line)
}

// A machine that's spared its jams has never been broken, and one that's kept to its speed is at
// 75, or the filler at 60.
spec fn is_fixed(line: Line, fixes: [Fix]) -> Bool {
  every station: Station {
    usual = if station == :filler { 60 } else { 75 }
    (if fixes.has(:no_jams(station)) { has_never_jammed(line, station) })
      and (if fixes.has(:usual_speed(station)) {
        line.machine(station).speed.per_minute() == usual
      })
  }
}

spec fn has_never_jammed(line: Line, station: Station) -> Bool {
  line.machine(station).jam is none and every jam: Cause {
    if jam.station == station { line.downtime(jam) == 0 }
  }
}

spec fn adds_no_trouble(before: Line, after: Line) -> Bool {
  blame.has_same_speeds(before, after) and every station: Station {
    if has_never_jammed(before, station) { has_never_jammed(after, station) }
  }
}

fn Replay.play_until(edit self, end: Int) {
  claim adds_no_trouble(old @line, @line)
  claim age(@line) == max(age(old @line), end)
  claim if old @crew is :as_it_was { @crew is :as_it_was and has_only_run(old @line, @line) }

  for tick in @line.ticks()..end {
    invariant age(@line) == tick and adds_no_trouble(old @line, @line)

    spec before = @line
    @line.tick()
    prove every entries: [Entry] {
      if tells_of(entries, before) { tells_of(entries, @line) }
    } by {
      journal.needs_no_entry_for_a_tick(entries, before, @line)
    }

    @work()
  }
}

// Only time has passed, so a journal that told of the line before still does.
spec fn has_only_run(before: Line, after: Line) -> Bool {
  every entries: [Entry] {
    if tells_of(entries, before) { tells_of(entries, after) }
  }
}

fn Replay.work(edit self) {
  claim age(@line) == age(old @line) and adds_no_trouble(old @line, @line)
  claim if old @crew is :as_it_was { @crew is :as_it_was and identical(@line, old @line) }

  // No mechanic mends an undone jam, and the only one neither walks nor works unless it's for
  // another jam.
  claim every station: Station {
    if (old @awaits_undo)[Int(station)] {
      @line.machine(station).jam == (old @line).machine(station).jam
    }
  }

  claim if old @crew is :one(was) and @crew is :one(now) and now != was {
    (old @line).machine(now.post).jam is not none and not (old @awaits_undo)[Int(now.post)]
  }

  match edit @crew {
    :as_it_was => {}
    :one(mechanic) => if oldest_to_mend(@line, @awaits_undo) is some(station) {
      mechanic.send_to(station)
      mechanic.tick(edit @line)
    }
    :one_each(mechanics) => for edit mechanic in mechanics {
      if not @awaits_undo[Int(mechanic.post)] { mechanic.tick(edit @line) }
    }
  }
}

// Jams are numbered in the order that they strike.
fn oldest_to_mend(line: Line, awaits_undo: [Bool; 5]) -> Station? {
  jams = Station.all.filter_map(station => {
    if awaits_undo[Int(station)] { none } else { some((try line.machine(station).jam, station)) }
  })

  jams.min_by(((number, _)) => number)?.1
}
