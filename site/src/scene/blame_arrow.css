.blame { fill: var(--tone) }
.route { fill: none; stroke: var(--tone); stroke-width: 3.5; stroke-dasharray: 9 7; stroke-linecap: round }
text { fill: #150a12; font-size: 16px; font-weight: 700; text-anchor: middle }
