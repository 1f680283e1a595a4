.verdict { margin: 0; padding: .65rem 1rem; border-bottom: 1px solid var(--border); background: color-mix(in srgb, var(--tone) 9%, var(--card)); font-size: 1.1rem; text-align: center }
strong { color: var(--tone) }

/* The words change all the time, so they get a fixed height, or the controls below would jump. */
@media (width < 70rem) {
  .verdict { box-sizing: content-box; min-height: 2lh; font-size: 1rem }
  strong { display: block }
}

@media (width < 36rem) {
  .verdict { min-height: 3lh; padding: .5rem; font-size: .85rem }
}
