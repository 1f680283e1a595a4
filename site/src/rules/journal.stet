// All that was done to the line in a shift, which is enough to play that shift again.
import ./line { Line }
import ./plant { Speed, Station }

pub type Change = set_speed(Station, Speed) | jam(Station) | mend(Station)

// The change was made when the line had run for this many ticks.
pub data Entry { tick: Int, change: Change }

// A jam is dropped if its machine already has one.
pub fn Change.make(self, edit line: Line) {
  match self {
    :set_speed(station, speed) => line.set_speed(station, speed)
    :jam(station) => _ = line.jam(station)
    :mend(station) => line.mend(station)
  }
}
