.losses { display: grid; grid-template-columns: max-content 1fr minmax(2.8rem, max-content) 2.4rem; gap: .55rem .7rem; margin: 0; padding: 0 }
li { display: grid; grid-column: 1 / -1; grid-template-columns: subgrid; align-items: center; margin: 0 }
li:first-child { font-weight: 650 }
.bar { min-width: 3px; height: 1.4rem; border-radius: 2px 5px 5px 2px; background: var(--tone); transition: width .15s linear }
.amount, .share { text-align: end }
.share { color: var(--muted-foreground); font-weight: 400 }
