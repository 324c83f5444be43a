h2 :global(small) { font: 0.85rem var(--font-sans) }

.history {
  padding-inline-start: 0.9rem;
  border-inline-start: 3px solid var(--kraft);
  color: var(--muted-foreground);
  list-style: none;
}
