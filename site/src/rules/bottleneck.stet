// The slowest machine sets the line's output, so while it's kept busy, it pays for others' jams.
import ./blame
import ./conveyor
import ./line { Line }
import ./plant { Station }

// The first of the machines with the lowest speed setting, if that's below the filler's.
fn find(line: Line) -> Station? {
  claim every station: Station { (result == station) == blame.is_bottleneck(line, station) }

  var slowest = Station.filler
  for station in Station.all {
    if line.machine(station).speed.cycle > line.machine(slowest).speed.cycle { slowest = station }
  }

  if slowest == :filler { none } else { slowest }
}

// The bottleneck, if it's covering a jam that has the filler stopped.
pub fn covering(line: Line) -> Station? {
  claim blame.names_the_cover(line, result)

  cause = try line.stopped_by()
  if not cause.is_jam() { return none }
  station = try find(line)
  machine = line.machine(station)
  is_at_set_speed = machine.activity == :working and machine.cycle == machine.speed.cycle
  if station == cause.station or not is_at_set_speed { return none }
  if station == :rinser { return station }

  // Its bottles have to outlast the time that a new one would take to reach it.
  (from, to) = (max(Int(cause.station), Int(Station.filler)), Int(station))
  if from > to { return none }
  bottles = line.conveyors[from..to].sum(belt => belt.bottles.size)
  if bottles * machine.speed.cycle > (to - from) * conveyor.length { station } else { none }
}
