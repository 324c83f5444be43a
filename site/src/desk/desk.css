.desk { display: grid; grid-template-columns: minmax(0, 1fr) 22rem; gap: 2rem; align-items: start }

@media (width < 60rem) {
  .desk { grid-template-columns: minmax(0, 1fr) }
}

aside { display: grid; gap: 1rem }
aside .paper { gap: 0.35rem }

aside button {
  display: flex;
  align-items: center;
  justify-content: space-between;
  gap: 0.5rem;
  margin-inline: -0.5rem;
  padding: 0.4rem 0.5rem;
  border-radius: var(--radius);
}
aside button:hover { background: var(--desk) }
