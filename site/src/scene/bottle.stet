import ../rules/plant { Station }

const outline = "M-6-2v-22c0-6 3.6-8 3.6-14v-5h4.8v5c0 6 3.6 8 3.6 14v22q0 2-2 2h-8q-2 0-2-2z"

// A bottle that has been through the first `stage` machines.
pub view Bottle(x: F64, stage: Int) {
  <g class="bottle" transform="translate({x.to_fixed(1)})">
    <path
      class="glass"
      class.dusty={stage == 0}
      class.full={stage > Int(Station.filler)}
      d={outline}
    />
    if stage > Int(Station.capper) {
      <rect class="cap" x="-3.4" y="-46" width="6.8" height="4.5" rx="1"/>
    }
    if stage > Int(Station.labeler) {
      <rect class="label" x="-6" y="-20" width="12" height="12"/>
      <circle class="logo" cy="-14" r="3"/>
    }
  </g>
}
