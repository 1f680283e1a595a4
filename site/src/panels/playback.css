.clock { font-size: 1.4rem; font-weight: 650; margin-inline-end: .25rem }
.play { min-width: 5.75rem }
