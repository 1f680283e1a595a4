main { display: grid; grid-template-columns: minmax(0, 1fr); gap: .85rem; max-width: 94rem; margin-inline: auto; padding: 1rem clamp(.6rem, 2vw, 1.5rem) 2rem }
header { display: flex; flex-wrap: wrap; align-items: center; justify-content: space-between; gap: .75rem }
h1 { margin: 0; font-size: 1.5rem }
hgroup p { margin: 0; color: var(--muted-foreground) }
.plant { overflow: clip; border: 1px solid var(--border); border-radius: 14px; background: var(--card) }
.machines { display: grid; grid-template-columns: repeat(5, 1fr); gap: 1px; min-width: 0; margin: 0; padding: 0; border: 0; border-radius: 0; background: var(--border) }
.reports { display: grid; grid-template-columns: 3fr 2fr; gap: .85rem }
.across { grid-column: 1 / -1; min-width: 0 }
.stage { position: relative }
.resume { position: absolute; bottom: .35rem; left: 50%; translate: -50%; box-shadow: 0 2px 16px #000a }

@media (width < 62rem) {
  .reports { grid-template-columns: minmax(0, 1fr) }
}

@media (width < 46rem) {
  .machines { grid-template-columns: 1fr }
}
