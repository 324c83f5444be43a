.verdict { display: flex; align-items: center; gap: 1rem }
.verdict small { display: block; color: var(--muted-foreground) }

.stamp {
  flex: none;
  padding: 0.25rem 0.7rem;
  border: 4px double;
  border-radius: 6px;
  color: var(--muted-foreground);
  font: 700 1rem var(--font-typed);
  letter-spacing: 0.08em;
  text-transform: uppercase;
  rotate: -5deg;
}
.hold { color: var(--green-ink) }
.forward { color: var(--blue-ink) }
.return, .overdue { color: var(--red-ink) }

@media (prefers-reduced-motion: no-preference) {
  .stamp { animation: stamp-down 140ms ease-in }
}

@keyframes stamp-down {
  from { scale: 1.5; opacity: 0 }
}
