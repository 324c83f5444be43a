.desk { display: grid; grid-template-columns: minmax(0, 1fr) 22rem; gap: 2rem; align-items: start }

@media (width < 60rem) {
  .desk { grid-template-columns: minmax(0, 1fr) }
}

aside { display: grid; gap: 1rem }
aside .paper { gap: 0.35rem }

aside button {
  display: flex;
  align-items: center;
  justify-content: space-between;
  gap: 0.5rem;
  margin-inline: -0.5rem;
  padding: 0.4rem 0.5rem;
  border-radius: var(--radius);
}
aside button:hover { background: var(--desk) }

.totals { display: flex; justify-content: space-between; width: 22rem; max-width: 100%; padding-inline: 0.5rem }
.totals a { color: var(--muted-foreground); text-align: center; text-decoration: none }
.totals a:hover { color: var(--foreground) }
.totals b { display: block; font: 700 1.7rem / 1.1 var(--font-heading) }
.totals b:not(.danger) { color: var(--foreground) }
