.bundles { display: grid; grid-template-columns: repeat(auto-fill, minmax(18rem, 1fr)); gap: 1.25rem }

.bundle {
  display: flex;
  flex-direction: column;
  gap: 0.7rem;
  padding: 1.1rem;
  border-radius: 6px;
  background: linear-gradient(90deg, #0000 78%, #ffffff38 0 90%, #0000 0), var(--kraft);
  box-shadow: var(--lift);
  --muted-foreground: light-dark(#5b4f3d, #d6c9b2);
}
.bundle > :global(span) { margin: 0 }
.bundle footer { display: flex; align-items: center; justify-content: space-between; margin-top: auto }

.explained { display: grid; grid-template-columns: minmax(0, 1fr) auto; align-items: center; gap: 0.1rem 0.5rem }
.reason, .shelf { grid-column: 1 / -1; margin: 0; padding-inline-start: 1.65rem; font-size: 0.85rem }
.shelf { font-weight: 600 }
