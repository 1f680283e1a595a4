svg { display: block; width: 100%; max-width: none; background: linear-gradient(#111c26, #1b2c3a) }
.scene { overflow: clip }
.second-row { display: none }

@media (width < 36rem) {
  .whole { width: calc(100% / .55) }
  .second-row { display: block }
}

.hall-window { fill: #1d3245; stroke: #14212d; stroke-width: 3 }
.floor { fill: #22323f }
.walkway { stroke: #f5d54730; stroke-width: 2; stroke-dasharray: 22 14 }
.tunnel { fill: #2a3c4b; stroke: #4a6377; stroke-width: 1.5 }
.crate { fill: #a8743f; stroke: #5e3d1c; stroke-width: 2 }
.slats { stroke: #5e3d1c; stroke-width: 1.5 }
.count { fill: #fff; font-size: 21px; font-weight: 700; text-anchor: middle }
.caption { fill: #b3c3d0; font-size: 14px; text-anchor: middle }
