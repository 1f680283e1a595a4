.verdict { margin: 0; padding: .65rem 1rem; border-bottom: 1px solid var(--border); background: color-mix(in srgb, var(--tone) 9%, var(--card)); font-size: 1.1rem; text-align: center }
strong { color: var(--tone) }
