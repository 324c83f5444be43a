.intake { display: grid; grid-template-columns: minmax(0, 1fr); gap: 1rem; max-width: none }

/* The border is clear, so the airmail stripes show through it. */
.envelope {
  display: grid;
  grid-template: "to postage" "from kind" / minmax(0, 1fr) auto;
  align-items: end;
  gap: 1.25rem 1.5rem;
  padding: 1.25rem 1.5rem 1.5rem;
  border: 9px solid transparent;
  border-radius: 8px;
  background:
    linear-gradient(var(--paper) 0 0) padding-box,
    repeating-linear-gradient(
      -45deg, #c4423a 0 18px, var(--paper) 0 32px, #2f5c9e 0 50px, var(--paper) 0 64px
    ) border-box;
  box-shadow: var(--lift);
}

.envelope label { color: var(--muted-foreground) }
.envelope input {
  height: auto;
  padding: 0.3rem 0;
  border: 0;
  border-bottom: 2px solid var(--input);
  border-radius: 0;
  background: none;
  box-shadow: none;
  color: var(--foreground);
  font-family: var(--font-typed);
}
.envelope input::placeholder { opacity: 0.6 }
.envelope input:focus { outline: 0; border-color: var(--blue-ink); box-shadow: 0 1px var(--blue-ink) }

.addressee { grid-area: 1 / 1 / 2 / 3; margin-top: 3.25rem }
.addressee input { font-size: clamp(1.05rem, 2.4vw, 1.6rem) }
.sender { grid-area: from }
.segmented { grid-area: kind }

.postage { grid-area: postage; place-self: start end; display: flex; align-items: center }
.postmark, .postage-stamp { display: grid; place-content: center; justify-items: center }

.postmark {
  z-index: 1;
  width: 4.5rem;
  height: 4.5rem;
  margin-inline-end: -0.6rem;
  border: 3px double;
  border-radius: 50%;
  color: var(--muted-foreground);
  font: 0.58rem var(--font-typed);
  text-transform: uppercase;
  rotate: -12deg;
}
.postmark b { font-size: 0.8rem }

.postage-stamp {
  gap: 0.25rem;
  width: 4rem;
  height: 4.6rem;
  border: 4px dotted var(--paper);
  outline: 2px solid var(--paper);
  outline-offset: -2px;
  background: #b3302a;
  color: white;
  font-size: 0.68rem;
  font-weight: 600;
}
.postage-stamp :global(svg) { width: 1.7rem; height: 1.7rem }

.hints { display: grid; gap: 0.75rem }
.hints .row button {
  border: 1px dashed var(--input);
  background: var(--paper);
  font-family: var(--font-typed);
  font-weight: 400;
}
.decision { display: flex; align-items: center; justify-content: space-between; gap: 1rem }
.decision button { flex: none; padding-inline: 1.75rem }

@media (width < 40rem) {
  .envelope { grid-template: "to postage" "from from" "kind kind" / minmax(0, 1fr) auto; padding: 1rem }
  .decision { flex-direction: column; align-items: stretch }
}
