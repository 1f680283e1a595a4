.panel { min-width: 0; padding: .85rem 1.1rem 1rem; border: 1px solid var(--border); border-radius: 14px; background: var(--card) }
header { display: flex; flex-wrap: wrap; align-items: baseline; justify-content: space-between; gap: 0 1rem; margin-bottom: .7rem }
h2 { margin: 0; font-size: 1.05rem }
.note { margin: 0; color: var(--muted-foreground); font-size: .85rem }
