.wall {
  display: grid;
  grid-template-columns: repeat(auto-fill, minmax(min(14rem, 45%), 1fr));
  gap: 0.7rem;
  padding: 0.8rem;
  border-radius: 8px;
  background:
    repeating-linear-gradient(178deg, #0000 0 7px, #0000000a 0 9px, #0000 0 19px, #ffffff10 0 20px),
    light-dark(#c49a66, #5d452b);
  box-shadow: var(--lift);
}

/* A large wall scrolls, so that the search under it stays in view. */
@media screen {
  .wall { max-height: min(44dvh, 26rem); overflow-y: auto }
}

.pigeonhole { display: grid; grid-template-columns: minmax(0, 1fr); gap: 0.3rem; padding: 0; transition: opacity 150ms }
.pigeonhole[aria-pressed="true"] { outline: 3px solid var(--blue-ink); outline-offset: 2px }
.dimmed { opacity: 0.35 }
.dimmed:hover, .dimmed:focus-visible { opacity: 0.8 }

.opening {
  position: relative;
  display: flex;
  align-items: end;
  gap: 4px;
  height: 4.25rem;
  padding-inline: 0.6rem;
  overflow: hidden;
  border-radius: 3px;
  background: light-dark(#4d3620, #1b130b);
  box-shadow: inset 0 8px 14px #00000080;
}

.piece { flex: 0 1 auto; border-bottom: 5px solid #4f9a6c; border-radius: 2px 2px 0 0 }
.letter {
  width: 2.9rem;
  height: 2rem;
  background: conic-gradient(from -55deg at 50% 60%, #e6dfcf 110deg, #fffdf7 0);
}
.packet { width: 2.3rem; height: 2.9rem; background: linear-gradient(#d3ad62 22%, #ecca84 0) }
.parcel {
  width: 3.6rem;
  height: 2.7rem;
  background: linear-gradient(90deg, #b98850 40%, #e2c697 0 60%, #b98850 0);
}
.overdue { border-color: #e5484d }
.due_soon { border-color: #f59e0b }
.to_forward, .to_return { border-color: #5b8fdc }

.flag {
  position: absolute;
  inset: 0.35rem 0.35rem auto auto;
  padding: 0 0.45rem;
  border-radius: 3px;
  background: #c22f2f;
  color: white;
  font-size: 0.78rem;
  font-weight: 600;
}

.plate { display: flex; align-items: baseline; gap: 0.45rem; padding: 0.1rem 0.5rem; border-radius: 2px; background: var(--paper) }
.plate b { font-family: var(--font-typed) }
.names { flex: 1; overflow: hidden; text-align: start; text-overflow: ellipsis; white-space: nowrap }
.plate small { color: var(--muted-foreground); white-space: nowrap }

@media (width < 40rem) {
  .plate small { display: none }
}
