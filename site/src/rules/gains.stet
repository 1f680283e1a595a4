// What each fix would have gained, found by replaying the shift with it.
import fields
import ./journal { Entry, Journal, jams_not_undone }
import ./losses
import ./plant { Station }
import ./replay { Fix, replay }
import ./shift { Shift }

// A shift up to one moment: what's needed to replay it, and the figures that a replay has to beat.
pub data Recording { journal: Journal, ticks: Int, tenths_lost: Int, packed: Int }

// How many fewer tenths of a bottle were lost, and how many more bottles were packed. Either can be
// negative, which by itself doesn't mean that the fix `does_worse`.
pub data Gain { tenths: Int, packed: Int }
pub data Row { fix: Fix, gain: Gain }

// This lets a table show the rows as they are.
pub Row is fields.Fields

pub fn Gain.does_worse(self) -> Bool {
  // The supervisor is never warned off a fix that packs more, or that loses no more.
  claim if @packed > 0 or @tenths >= 0 { not result }

  @tenths < 0 and @packed <= 0
}

expect Gain { tenths: -1, packed: each(0, -1) }.does_worse()

pub fn Recording.new(shift: Shift) -> Recording {
  Recording {
    journal: shift.journal,
    ticks: shift.line.ticks(),
    tenths_lost: losses.total(shift.line),
    packed: shift.line.packed,
  }
}

pub fn Recording.gain(self, fixes: [Fix]) -> Gain {
  // No fix is ever said to save more than was lost.
  claim result.tenths <= @tenths_lost

  line = replay(@journal, @ticks, fixes)
  Gain { tenths: @tenths_lost - losses.total(line), packed: line.packed - @packed }
}

// In the order that ties go in.
const all_fixes: List<Fix> = Station.all.flat_map(station => [
  Fix.no_jams(station),
  :usual_speed(station),
]) + [:sent_at_once, :mechanic_at_each]

fn Recording.calls_for(self, fix: Fix) -> Bool {
  claim result == applies(@journal.entries, fix)

  match fix {
    :no_jams(station) => @has_jam_not_undone(station)
    :usual_speed(station) =>
      @journal.entries.any(entry => entry.change is :set_speed(changed, _) and changed == station)
    :sent_at_once | :mechanic_at_each => Station.all.any(station => @has_jam_not_undone(station))
  }
}

fn Recording.has_jam_not_undone(self, station: Station) -> Bool {
  @journal.entries.any(entry => {
    entry.change is :jam(jam) and jam.station == station and not @journal.was_undone(jam)
  })
}

// A row for each fix that applies, with the largest gain first.
pub fn Recording.ranked(self) -> List<Row> {
  claim every fix: Fix {
    result.count(row => row.fix == fix) == if applies(@journal.entries, fix) { 1 } else { 0 }
  }

  claim every row in result { row.gain == @gain([row.fix]) }
  claim every at in 1..result.size {
    (above, below) = (result[at - 1], result[at])
    above.gain.tenths > below.gain.tenths
      or (above.gain.tenths == below.gain.tenths
        and place_in_tie(above.fix) < place_in_tie(below.fix))
  }

  var rows = List<Row>()
  for at, fix in all_fixes {
    invariant every other: Fix {
      rows.count(row => row.fix == other)
        == if place_in_tie(other) < at and applies(@journal.entries, other) { 1 } else { 0 }
    }

    invariant every later in 0..rows.size {
      every earlier in 0..later {
        place_in_tie(rows[earlier].fix) < place_in_tie(rows[later].fix)
      }
    }

    if @calls_for(fix) { rows.push(Row { fix, gain: @gain([fix]) }) }
  }

  rows.sort_by(row => -row.gain.tenths)
  rows
}

spec fn applies(entries: [Entry], fix: Fix) -> Bool {
  match fix {
    :no_jams(station) => jams_not_undone(entries, station) > 0
    :usual_speed(station) => any entry in entries {
      entry.change is :set_speed(changed, _) and changed == station
    }
    :sent_at_once | :mechanic_at_each => any station: Station {
      jams_not_undone(entries, station) > 0
    }
  }
}

spec fn place_in_tie(fix: Fix) -> Int {
  match fix {
    :no_jams(station) => 2 * Int(station)
    :usual_speed(station) => 2 * Int(station) + 1
    :sent_at_once => 10
    :mechanic_at_each => 11
  }
}
