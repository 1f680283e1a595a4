.legs { fill: none; stroke: #33485a; stroke-width: 5 }
.track { fill: #0d161d; stroke: #4a6377; stroke-width: 1.5 }
.gap { stroke: var(--jams); stroke-width: 11 }
.rollers { stroke: #4a6377; stroke-width: 5; stroke-linecap: round; stroke-dasharray: 0 14 }
.load { fill: #9db0c0; font-size: 15px; text-anchor: middle }
.full .load { fill: #fff; font-weight: 650 }
