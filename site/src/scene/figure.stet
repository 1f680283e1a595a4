// The mechanic, on the floor in front of the line.
import ../rules/mechanic { Mechanic, paces_between_machines }
import ../rules/plant { ticks_per_second }
import ../session
import ./layout { bay_width, station_x }

// She stands to one side, so that she doesn't hide the machine.
const standoff = 84.0

pub view Figure(mechanic: Mechanic, is_mending: Bool) {
  live heading = mechanic.heading()
  live paces = F64(mechanic.position) + F64(@heading) * session.tick_fraction
  live x = station_x(:rinser) - standoff + @paces * bay_width / F64(paces_between_machines)
  live stride = if @heading == 0 { 4.0 } else { 14.0 * (@paces * 1.1).sin() }
  live work_left = F64(mechanic.work_left(mechanic.post))
  live arm_angle = if is_mending {
    -20.0 + 22.0 * (@work_left - session.tick_fraction).sin()
  } else {
    62.0 + @stride
  }

  <g class="mechanic" transform="translate({@x.to_fixed(1)} 96)">
    <ellipse class="shadow" rx="20" ry="4"/>
    <g transform="scale({if @heading < 0 { -1 } else { 1 }} 1)">
      <path class="legs" d="M{-@stride}-5L0-34L{@stride}-5"/>
      <path class="boots" d="M{-@stride - 2.0}-3h8M{@stride - 2.0}-3h8"/>
      <rect class="vest" x="-11" y="-64" width="22" height="34" rx="8"/>
      <path class="stripe" d="M-11-41h22"/>
      <path class="hair" d="M-6-78q-13 2-10 19q9-4 12-12z"/>
      <circle class="skin" cy="-73" r="9"/>
      <circle class="hair" cx="4.5" cy="-73" r="1.2"/>
      <path class="helmet" d="M-10.5-76a10.5 11 0 0 1 21-1l5 1z"/>
      <g transform="translate(0 -56) rotate({@arm_angle.to_fixed(0)})">
        <path class="wrench" d="M20 0h14m8-5h-4a5 5 0 0 0 0 10h4"/>
        <path class="arm" d="M0 0h17"/>
        <circle class="skin" cx="21" r="4"/>
      </g>
    </g>
    if is_mending {
      whole = F64(mechanic.post.repair_seconds * ticks_per_second)
      <rect class="repair-track" x="-22" y="-103" width="44" height="9" rx="4"/>
      <rect
        class="repair"
        x="-20"
        y="-101"
        width={40.0 * (1.0 - @work_left / whole)}
        height="5"
        rx="2"
      />
    }
  </g>
}
