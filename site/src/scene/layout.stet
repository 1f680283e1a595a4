// Where things are in the drawing of the line. A y of 0 is the top of the belts.
import ../rules/conveyor
import ../rules/plant { Station }

pub const bay_width = 294.0

// One bottle's width separates the end of a conveyor from the middle of the next machine.
pub const step_width = bay_width / F64(conveyor.length + conveyor.bottle_width)

pub fn station_x(station: Station) -> F64 { (F64(Int(station)) + 0.5) * bay_width }
