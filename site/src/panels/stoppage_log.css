.cost { white-space: nowrap }
.absorbed { color: var(--running) }
.costly { color: var(--jams); font-weight: 650 }
