.ranking { display: grid; grid-template-columns: minmax(0, 1fr); gap: 0.4rem }
.finding { margin: 0; font-weight: 600 }

.candidate {
  display: flex;
  flex-wrap: wrap;
  align-items: center;
  gap: 0.3rem 0.75rem;
  width: auto;
  padding: 0.45rem 0.85rem;
  border: 1px solid var(--border);
  border-radius: var(--radius);
  background: var(--paper);
  cursor: pointer;
}
.candidate:has(:checked) { border-color: var(--blue-ink); box-shadow: 0 0 0 1px var(--blue-ink) }

.fit {
  display: flex;
  align-items: center;
  justify-content: space-between;
  width: 7rem;
  margin-inline-start: auto;
  color: var(--muted-foreground);
  font-variant-numeric: tabular-nums;
}
.track { width: 4rem; height: 6px; overflow: hidden; border-radius: 3px; background: var(--border) }
.track span { display: block; height: 100%; background: var(--blue-ink) }

.other-choices { display: grid; grid-template-columns: auto minmax(0, 1fr); align-items: center; gap: 0.4rem }

@media (width < 40rem) {
  .fit { position: absolute; inset-inline-end: 0.75rem; width: auto }
  .track { display: none }
  .candidate { position: relative; padding-inline-end: 3.25rem }
  .other-choices .candidate { padding-inline-end: 0.85rem }
}
