.shadow { fill: #0006 }
.legs, .arm, .boots, .wrench { fill: none; stroke-linecap: round; stroke-linejoin: round }
.legs { stroke: #4478b8; stroke-width: 9 }
.arm { stroke: #4478b8; stroke-width: 7 }
.boots { stroke: #11181e; stroke-width: 6 }
.wrench { stroke: #e4edf3; stroke-width: 3.5 }
.vest { fill: #cdee4a }
.stripe { stroke: #fff; stroke-width: 3.5 }
.skin { fill: #d9a27a }
.hair { fill: #6b3d22 }
.helmet { fill: #fff }
.repair-track { fill: #0a1218; stroke: #62819a }
.repair { fill: var(--running) }
