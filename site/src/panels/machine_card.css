.machine { display: grid; grid-template-columns: minmax(0, 1fr); align-content: space-between; gap: .3rem; min-width: 0; padding: .65rem .9rem .85rem; border-top: 3px solid var(--tone); background: var(--card) }
h2 { display: flex; align-items: center; justify-content: space-between; margin: 0; font-size: 1rem }
.state { padding: .1rem .6rem; border-radius: 1rem; background: color-mix(in srgb, var(--tone) 16%, transparent); color: var(--tone); font-size: .85rem }
.tone-broken .state { background: var(--tone); color: #240606 }
.reason { margin: 0; color: var(--muted-foreground); font-size: .85rem }
.late { color: var(--broken); font-weight: 650 }
.speed { display: flex; align-items: center; gap: .5rem }
.speed input { flex: 1; min-width: 0 }
.rate { width: 3.6rem; color: var(--muted-foreground); text-align: end }
.rate b { color: var(--foreground) }
.orders { display: flex; flex-wrap: wrap; gap: .4rem }
.orders button { flex: 1 0 auto; padding-inline: .55rem }
/* It's as wide for "Jam" as for "Undo", so that nothing moves when it's pressed. */
.orders .jam { flex-basis: 4.5rem }
.orders .send { flex: 9 1 8.3rem }
.send.posted { opacity: 1; background: none; color: var(--soda); box-shadow: inset 0 0 0 1px var(--border) }

/* A countdown takes two lines in a narrow card, and the buttons mustn't move when one appears. */
@media (46rem <= width < 79rem) {
  .reason { min-height: 2lh }
  .machine, .orders button { padding-inline: .3rem }
}

@media (width < 46rem) {
  .machine { grid-template-columns: 8.6rem minmax(0, 1fr); align-items: center; gap: .4rem .5rem; padding: .55rem .5rem; border-top: 0; border-left: 3px solid var(--tone) }
  .reason { text-align: end; white-space: nowrap; font-size: .8rem }
  .orders { flex-wrap: nowrap }
  .orders .jam { flex-basis: 3.25rem }
  .orders .send { flex-basis: 0 }
  .orders :global(svg) { display: none }
}

@media (width < 22.5rem) {
  .machine { grid-template-columns: minmax(0, 1fr) }
  .reason { text-align: start }
}
