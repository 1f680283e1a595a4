// All that was done to the line in a shift, which is enough to play that shift again.
import ./plant { Speed, Station }

pub type Change = set_speed(Station, Speed) | jam(Station) | mend(Station)

// The change was made when the line had run for this many ticks.
pub data Entry { tick: Int, change: Change }
