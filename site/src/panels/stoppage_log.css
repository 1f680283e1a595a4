.cost { white-space: nowrap }
.absorbed { color: var(--running) }
.costly { color: var(--jams); font-weight: 650 }
.stoppages, .stoppages :global(:is(table, thead, tr, th, td)) { background: var(--card) }
.undone { margin: .6rem 0 0; color: var(--muted-foreground); font-size: .9rem }
