// The jams that the supervisor started herself, which are the only ones that she can undo.
import ./line { Line }
import ./plant { Station }

// It hides any random jam that falls due while it's there.
data OwnJam { number: Int, hides_breakdown: Bool = false }

// Her latest in each machine, which may have gone since.
pub type OwnJams { latest: [OwnJam?; 5] }

pub fn OwnJams.new() -> OwnJams { OwnJams { latest: [none; 5] } }

pub fn OwnJams.add(edit self, station: Station, number: Int) {
  @latest[Int(station)] = OwnJam { number }
}

// Whether the jam that's in this machine now is one of hers.
pub fn OwnJams.has(self, line: Line, station: Station) -> Bool {
  @latest[Int(station)] is some(own) and line.machine(station).jam == own.number
}

// A random jam has fallen due in this machine.
pub fn OwnJams.note_breakdown(edit self, line: Line, station: Station) {
  if @has(line, station) and edit @latest[Int(station)] is some(own) { own.hides_breakdown = true }
}

pub fn OwnJams.hides_breakdown(self, station: Station) -> Bool {
  @latest[Int(station)] is some(own) and own.hides_breakdown
}

// None has the number of a jam that's yet to strike.
pub spec fn have_all_struck(own_jams: OwnJams, line: Line) -> Bool {
  every at in 0..5 {
    (own_jams.latest[at]?.number else line.jam_count) <= line.jam_count
  }
}
