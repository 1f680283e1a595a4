.sum { display: grid; grid-template-columns: 1.2fr .8rem 1fr .8rem 1.4fr .8rem 1fr; gap: .25rem; margin: 0; padding-block: .5rem; color: var(--muted-foreground); text-align: center }
.sum + .sum { border-top: 1px solid var(--border) }
.term { font-size: .8rem }
.term b { display: block; color: var(--foreground); white-space: nowrap }
.term:first-child b { color: var(--soda) }
.term b, .sign { font-size: clamp(1rem, 4vw, 1.3rem); line-height: 1.3 }
