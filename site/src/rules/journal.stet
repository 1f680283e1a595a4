// All that was done to the line in a shift, which is enough to play that shift again.
import ./line { Line }
import ./plant { Cause, Speed, Station }

// An undo names the very jam that it took out.
pub type Change = set_speed(Station, Speed) | jam(Cause) | mend(Station) | undo_jam(Cause)

// The change was made when the line had run for this many ticks.
pub data Entry { tick: Int, change: Change }

// The entries are in the order that they happened.
pub type Journal { pub readonly entries: List<Entry>, pub readonly undone_jams: Set<Cause> }
  // The log, the banner and the replays all go by this one set, which is just what the entries say.
  claim every jam: Cause { @undone_jams.has(jam) == has_undo(@entries, jam) }

pub fn Journal.new() -> Journal { Journal { entries: [], undone_jams: Set() } }

pub fn Journal.was_undone(self, jam: Cause) -> Bool { @undone_jams.has(jam) }

// Records a change that has just been made to the line.
pub fn Journal.record(edit self, line: Line, change: Change) {
  // If the journal told of the line before the change, it still does.
  claim every before: Line {
    if tells_of(old @entries, before) and identical(changed(before, change), some(line)) {
      tells_of(@entries, line)
    }
  } by {
    follows_a_change(@entries, before, line)
  }

  @entries.push(Entry { tick: line.ticks(), change })
  if change is :undo_jam(jam) { @undone_jams.add(jam) }
}

// A jam is dropped if its machine already has one.
pub fn Change.make(self, edit line: Line) {
  match self {
    :set_speed(station, speed) => line.set_speed(station, speed)
    :jam(jam) => _ = line.jam(jam.station)
    :mend(station) => line.mend(station)
    :undo_jam(jam) => line.mend(jam.station)
  }
}

// This very line is what comes of a new one, if each of these changes is made at its tick.
pub spec fn tells_of(entries: [Entry], line: Line) -> Bool {
  opaque

  runs_to(entries, age(line)) and identical(retold(entries, age(line)), some(line))
}

spec fn has_undo(entries: [Entry], jam: Cause) -> Bool {
  any entry in entries { entry.change == :undo_jam(jam) }
}

pub spec fn jams_not_undone(entries: [Entry], station: Station) -> Int {
  entries.count(entry => {
    entry.change is :jam(jam) and jam.station == station and not has_undo(entries, jam)
  })
}

// The line's ticks, as a sum that can't overflow.
pub spec fn age(line: Line) -> Int { line.worked + line.idle }

// The entries are in order, and none is later than `end`.
pub spec fn runs_to(entries: [Entry], end: Int) -> Bool {
  end >= 0
    and (every entry in entries { 0 <= entry.tick <= end })
    and every at in 1..entries.size { entries[at - 1].tick <= entries[at].tick }
}

spec fn retold(entries: [Entry], ticks: Int) -> Line? {
  decreases entries.size + max(ticks, 0)

  if entries.last() is some(last) and last.tick >= ticks {
    return changed(try retold(entries[..entries.size - 1], ticks), last.change)
  }

  if ticks <= 0 { started() } else { ticked(try retold(entries, ticks - 1)) }
}

// These run the line's own code for a claim, to which a call that doesn't return gives none.
fn started() -> Line? { Line() }

pub fn ticked(line: Line) -> Line? {
  var next = line
  next.tick()
  next
}

pub fn changed(line: Line, change: Change) -> Line? {
  var next = line
  change.make(edit next)
  next
}

pub proof fn needs_no_entry_for_a_tick(entries: [Entry], before: Line, after: Line) {
  require tells_of(entries, before), identical(ticked(before), some(after))
  claim tells_of(entries, after)
}

pub proof fn follows_a_change(entries: [Entry], before: Line, after: Line) {
  require entries.size > 0, tells_of(entries[..entries.size - 1], before)
  require entries[entries.size - 1].tick == age(before)
  require identical(changed(before, entries[entries.size - 1].change), some(after))
  claim tells_of(entries, after)
}

pub proof fn is_in_order(entries: [Entry], line: Line) {
  require tells_of(entries, line)
  claim runs_to(entries, age(line))
}

pub proof fn tells_of_one_line(entries: [Entry], line: Line, other: Line) {
  require tells_of(entries, line), tells_of(entries, other), age(line) == age(other)
  claim identical(line, other)
}
