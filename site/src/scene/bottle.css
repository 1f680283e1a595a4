.glass { fill: #bfe9ff24; stroke: #bfe9ffb0; stroke-width: 1 }
.glass.dusty { fill: #a39a8655; stroke: #a39a86 }
.glass.full { fill: var(--soda); stroke: #ffd2a3 }
.cap { fill: #f3f6f8 }
.label { fill: #fff6e3 }
.logo { fill: #16897b }
