// A machine, with a window on the bottle that it's working on.
import math { pi }
import ../rules/conveyor { bottle_width }
import ../rules/lamp { State }
import ../rules/machine { Machine }
import ../rules/plant { Station }
import ../session
import ./bottle { Bottle }
import ./layout { station_x, step_width }

// This is drawn before the belts, which run through the machine.
pub view BackWall(station: Station) {
  <rect class="back-wall" x={station_x(station) - 54.0} y="-96" width="108" height="110"/>
}

pub view Cabinet(machine: Machine, state: State) {
  live is_working = machine.activity == :working
  live ticks_in =
    F64(machine.progress) - (if @is_working { 1.0 - session.tick_fraction } else { 0.0 })

  // A bottle slides in first, and then the work on it goes from 0 to 1.
  live steps_to_go = max(F64(bottle_width) - @ticks_in, 0.0)
  live work = max(@ticks_in - F64(bottle_width), 0.0) / F64(max(machine.cycle - bottle_width, 1))

  <g
    class="cabinet tone-{state.name}"
    class.green={machine.station == :filler}
    transform="translate({station_x(machine.station)})"
  >
    if machine.held() > 0 {
      is_done = @work > if machine.station == :filler { 0.9 } else { 0.5 }
      <Bottle
        x={-@steps_to_go * step_width}
        stage={Int(machine.station) + (if is_done { 1 } else { 0 })}
      />
    }
    <Tool station={machine.station} work={@work}/>
    <rect class="window" x="-54" y="-96" width="108" height="110"/>
    <path class="glint" d="M-44-58l24-28m-24 42l36-42"/>
    <circle class="glow" cy="-141" r="23"/>
    <path class="beacon" d="M-11-134v-9a11 11 0 0 1 22 0v9z"/>
    <rect class="steel" x="-62" y="-134" width="124" height="40" rx="8"/>
    <text class="name" y="-108">{machine.station.title}</text>
    <rect class="steel" x="-62" y="13" width="124" height="60" rx="5"/>
    <path class="vents" d="M-30 26h60m-60 7h60m-60 7h60"/>
    <path class="feet" d="M-52 76h16m72 0h16"/>
    if machine.rejected > 0 {
      <text class="rejects" y="62">"{machine.rejected} rejected"</text>
    }
    if state == :broken {
      for puff in 0..3 {
        <circle class="smoke" cx="38" cy="-138" r="9" style.animation-delay="{puff * -600}ms"/>
      }
    }
  </g>
}

// The part that does the work, which goes down to the bottle and up again.
view Tool(station: Station, work: F64) {
  live reach = (work * pi).sin()
  live head = -68.0 + 20.0 * @reach

  <path class="rod" d="M0-96V{@head - 8.0}"/>
  match station {
    :rinser => {
      <path class="spray" opacity={@reach} d="M-5 {@head}L-20-4M0 {@head}V-4M5 {@head}L20-4"/>
      <path class="head" d="M-13 {@head}l8-11h10l8 11z"/>
    }
    :filler => {
      <rect class="soda" x="-5.5" y={-28.0 * work} width="11" height={28.0 * work}/>
      if 0.0 < work < 0.9 { <path class="stream" d="M0 {@head}V-2"/> }
      <path class="head" d="M-2 {@head}l-6-12h16l-6 12z"/>
      <rect class="soda" x="-34" y="-104" width="68" height="22" rx="10"/>
    }
    :capper => {
      <path class="chute" d="M44-94q-4 18-32 20"/>
      <rect class="head" x="-9" y={@head - 12.0} width="18" height="15" rx="3"/>
    }
    :labeler => {
      <path class="tape" d="M-28-62L0 {@head + 14.0 * @reach}L28-62"/>
      <circle class="reel" cx="-30" cy="-73" r="8"/>
      <circle class="reel" cx="30" cy="-73" r="8"/>
      <circle class="head" cy={@head - 7.0} r="6"/>
    }
    :packer => <path class="claw" d="M-7 {@head + 10.0}l-5-7v-10h24v10l-5 7"/>
  }
}
