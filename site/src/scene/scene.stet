// The drawing of the whole line.
import ../rules/plant { Station }
import ../rules/shift { Shift }
import ./belt { Belt }
import ./blame_arrow { BlameArrow }
import ./bottle { Bottle }
import ./cabinet { BackWall, Cabinet }
import ./figure { Figure }
import ./layout { bay_width, station_x }

const width = bay_width * F64(Station.all.size)
const fold = width * 0.55
const bottles_in_a_crate = 4

pub view Scene(shift: Shift) {
  <div class="scene">
    <svg class="whole" viewBox="0 -220 {width} 326" role="img" aria-label="The bottling line">
      <Plant shift={shift}/>
    </svg>
    // On a phone, the line is cut after the capper, and goes on in a second row.
    <svg class="second-row" viewBox="{fold} -220 {fold} 326" aria-hidden="true">
      <use href="#plant"/>
    </svg>
  </div>
}

view Plant(shift: Shift) {
  <g id="plant">
    <Hall/>
    for station in Station.all { <BackWall station={station}/> }
    <Intake fed={shift.line.fed}/>
    for at, belt in shift.line.conveyors key at { <Belt from={Station.all[at]} belt={belt}/> }
    <Crates packed={shift.line.packed}/>
    for at, machine in shift.line.machines key at {
      <Cabinet machine={machine} state={shift.lamps[at].state}/>
    }
    <Figure mechanic={shift.mechanic} is_mending={shift.mechanic.is_mending(shift.line)}/>
    if shift.blamed() is some(cause) {
      <BlameArrow cause={cause} charged={shift.line.charged(cause)}/>
    }
  </g>
}

view Hall() {
  for bay in 1..Station.all.size {
    <g transform="translate({F64(bay) * bay_width})">
      <path
        class="hall-window"
        d="M-42-78v-52a42 42 0 0 1 84 0v52zM-14-169v91M14-169v91M-42-132h84M-42-105h84"
      />
    </g>
  }
  <rect class="floor" y="79" width={fold * 2.0} height="27"/>
  <path class="walkway" d="M0 101h{fold * 2.0}"/>
}

view Intake(fed: Int) {
  <rect class="tunnel" x="-8" y="-52" width="130" height="65" rx="4"/>
  <text class="count" x="45" y="-22">{fed.with_commas()}</text>
  <text class="caption" x="45" y="-3">"fed in"</text>
}

view Crates(packed: Int) {
  <g class="crates" transform="translate({station_x(:packer) + 104.0} 13)">
    for place in 0..packed % bottles_in_a_crate {
      <Bottle x={F64(place) * 14.0 - 21.0} stage={Station.all.size}/>
    }
    for top in [-20, 13, 46] {
      <rect class="crate" x="-33" y={top} width="66" height="33" rx="3"/>
      <path class="slats" d="M-25 {top}v33m50 0v-33m0 11h-50m0 11h50"/>
    }
    <text class="count" y="-78">{packed.with_commas()}</text>
    <text class="caption" y="-59">"packed"</text>
  </g>
}
