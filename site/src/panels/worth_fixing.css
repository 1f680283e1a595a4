.ask { display: flex; flex-wrap: wrap; align-items: center; gap: .5rem 1rem }
.progress { flex: 1 1 16rem; margin: 0; color: var(--muted-foreground) }
.spinner { display: inline-block; vertical-align: middle }
.fixes { margin-top: .7rem }
.fixes, .fixes :global(:is(table, thead, tr, th, td)) { --row-background: var(--card); background: var(--card) }
.fixes :global(th:nth-child(2)) { width: 60% }
.fixes :global(th:nth-child(3)) { width: 5rem }
.choice { display: flex; flex-wrap: wrap; align-items: center; gap: 0 .6rem }
.choice label { padding-block: .25rem }
.together { margin: .7rem 0 0; padding: .55rem .75rem; border-radius: var(--radius); background: var(--muted) }
.measure { display: grid; grid-template-columns: 1fr 4rem; align-items: center; gap: .15rem .7rem }
.track { position: relative; height: 1.2rem }
.bar { position: absolute; inset-block: 0; min-width: 3px; border-radius: 2px; background: var(--running) }
.zero { position: absolute; inset-block: -.2rem; width: 1px; background: var(--muted-foreground) }
.worse { color: var(--broken) }
.worse .bar { background: var(--broken) }

@media (width < 46rem) {
  .fixes :global(:is(th, td)) { padding-inline: .3rem }
  .fixes :global(th:nth-child(2)) { width: 28% }
  .fixes :global(th:nth-child(3)) { width: 0 }
  .measure { grid-template-columns: 1fr }
  .track { order: 1; height: .45rem }
}
