// What each fix would have gained, found by replaying the shift with it.
import ./journal { Entry }
import ./losses
import ./plant { Station }
import ./replay { Fix, replay }
import ./shift { Shift }

// A shift up to one moment: what's needed to replay it, and the figures that a replay has to beat.
pub data Recording { journal: List<Entry>, ticks: Int, tenths_lost: Int, packed: Int }

// How many fewer tenths of a bottle were lost, and how many more bottles were packed. Either is
// negative if the replay did worse.
pub data Gain { tenths: Int, packed: Int }
pub data Row { fix: Fix, gain: Gain }

pub fn Recording.new(shift: Shift) -> Recording {
  Recording {
    journal: shift.journal,
    ticks: shift.line.ticks(),
    tenths_lost: losses.total(shift.line),
    packed: shift.line.packed,
  }
}

pub fn Recording.gain(self, fixes: [Fix]) -> Gain {
  line = replay(@journal, @ticks, fixes)
  Gain { tenths: @tenths_lost - losses.total(line), packed: line.packed - @packed }
}

// In the order that ties go in.
const all_fixes: List<Fix> = Station.all.flat_map(station => [
  Fix.no_jams(station),
  :usual_speed(station),
]) + [:sent_at_once, :mechanic_at_each]

fn Recording.calls_for(self, fix: Fix) -> Bool {
  @journal.any(entry => match entry.change {
    :set_speed(station, _) => fix == :usual_speed(station)
    :jam(station) => fix == :no_jams(station) or fix is :sent_at_once | :mechanic_at_each
    :mend(_) => false
  })
}

// A row for each fix that applies, with the largest gain first.
pub fn Recording.ranked(self) -> List<Row> {
  var rows = List<Row>()
  for fix in all_fixes {
    if @calls_for(fix) { rows.push(Row { fix, gain: @gain([fix]) }) }
  }

  rows.sort_by(row => -row.gain.tenths)
  rows
}
