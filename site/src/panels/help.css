.help { width: 44rem }
h2 { outline: none }
b { color: var(--tone, var(--foreground)) }
