.totals { display: flex; justify-content: space-between; width: 27rem; max-width: 100%; padding-inline: 0.5rem }
.totals a { color: var(--muted-foreground); text-align: center; text-decoration: none }
.totals a:hover { color: var(--foreground) }
.totals b { display: block; font: 700 1.7rem / 1.1 var(--font-heading) }
.totals b:not(.danger) { color: var(--foreground) }
