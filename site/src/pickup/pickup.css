.expected { display: grid; grid-template-columns: repeat(auto-fill, minmax(15rem, 1fr)); gap: 0.4rem }

.expected button, .collector {
  display: flex;
  align-items: center;
  justify-content: space-between;
  gap: 0.5rem;
  padding: 0.5rem 0.7rem;
  border: 1px solid var(--border);
  border-radius: var(--radius);
}
.expected button:hover, .collector { background: var(--desk) }

fieldset { display: grid; gap: 0.4rem }
legend {
  width: 100%;
  margin-bottom: 0.5rem;
  padding-bottom: 0.25rem;
  border-bottom: 1px solid var(--border);
  color: var(--blue-ink);
  font-weight: 600;
}
fieldset label { display: flex; align-items: center; gap: 0.75rem }
