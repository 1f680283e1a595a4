// A conveyor, and the bottles on it.
import ../rules/conveyor { Conveyor }
import ../rules/plant { Station }
import ../session
import ./bottle { Bottle }
import ./layout { bay_width, station_x, step_width }

pub view Belt(from: Station, belt: Conveyor) {
  <g
    class="belt after-{from.name}"
    class.full={belt.is_full()}
    transform="translate({station_x(from)})"
  >
    <path class="legs" d="M92 12v66m-7 0h14M202 12v66m-7 0h14"/>
    <rect class="track" width={bay_width} height="13"/>
    for at, (start, end) in belt.gaps() key at {
      <path
        class="gap"
        d="M{(F64(start) * step_width).to_fixed(1)} 7H{(F64(end) * step_width).to_fixed(1)}"
      />
    }
    <path class="rollers" d="M0 7h{bay_width}"/>
    for place, bottle in belt.bottles key place {
      lag = if bottle.has_moved { 1.0 - session.tick_fraction } else { 0.0 }
      <Bottle x={(F64(bottle.position) - lag) * step_width} stage={Int(from) + 1}/>
    }
    <text class="load" x={bay_width / 2.0} y="38">
      "{belt.bottles.size} of {conveyor.capacity}"
    </text>
  </g>
}
