.help { width: 38rem }
h2 { outline: none }
b { color: var(--tone, var(--foreground)) }
