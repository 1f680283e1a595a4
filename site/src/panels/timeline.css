.timeline { display: grid; grid-template-columns: max-content minmax(0, 1fr); align-items: center; gap: .45rem .8rem; padding: .3rem .6rem 0 0; line-height: 1.3 }
svg { width: 100%; height: 1.6rem; border-radius: 4px; background: var(--muted) }
.span { --fill: var(--tone) }
.span.tone-running { --fill: color-mix(in srgb, var(--tone) 42%, var(--card)) }
.charged { --fill: #fff }
rect { fill: var(--fill) }
.axis { position: relative; grid-column: 2; height: 1rem; color: var(--muted-foreground); font-size: .8rem }
.axis span { position: absolute; translate: -50% }
.legend { display: flex; flex-wrap: wrap; gap: .2rem 1rem; margin: .8rem 0 0; padding: 0; color: var(--muted-foreground); font-size: .85rem }
.legend li { display: flex; align-items: center; gap: .4rem; margin: 0 }
.legend i { width: .8rem; height: .8rem; border-radius: 2px; background: var(--fill) }
.legend .charged { width: 1.1rem; height: 5px }
