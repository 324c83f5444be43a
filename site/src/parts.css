.who, .item { display: inline-flex; align-items: center; gap: 0.65rem; min-width: 0; text-align: start }
b { display: block; font-weight: 600; overflow-wrap: anywhere }
small { display: block; color: var(--muted-foreground); font-weight: 400; overflow-wrap: anywhere }

.company { border-radius: 22% }
.item :global(svg) { flex: none; color: var(--muted-foreground) }
.search { display: grid }
