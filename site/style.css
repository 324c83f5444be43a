@import "stet/look";

@palette { color: #24508f; gray: warm }

:root {
  --font-heading: "Iowan Old Style", "Palatino Linotype", Charter, Georgia, serif;
  --font-typed: "American Typewriter", "Courier Prime", ui-monospace, "DejaVu Sans Mono", monospace;
  --paper: light-dark(#fffdf7, #26231f);
  --desk: light-dark(#f6f1e7, #171513);
  --secondary: light-dark(#f0e9da, #322d27);
  --kraft: light-dark(#ead7b3, #4a3d29);
  --red-ink: light-dark(#b3302a, #f08c84);
  --blue-ink: light-dark(#24508f, #93b8f0);
  --green-ink: light-dark(#2c6b45, #86cfa2);
  --lift: 0 1px 2px #0000001a, 0 8px 24px -12px #3b2a1059;
}

@media screen {
  body, .shell { background: var(--desk) }
}

.shell > header { background: var(--paper) }

/* Between a phone and a laptop, the bar has room for the screens' names but not their icons. */
@media (48rem < width < 60rem) {
  .shell > header nav svg { display: none }
}

h1 { font-size: 1.9rem }

/* A sheet of paper lying on the desk. */
.paper {
  display: grid;
  grid-template-columns: minmax(0, 1fr);
  align-content: start;
  gap: 0.75rem;
  padding: 1.1rem 1.25rem;
  border: 1px solid var(--border);
  border-radius: var(--radius);
  background: var(--paper);
  --background: var(--paper);
}
.paper > * { margin-block: 0 }

.paper > header { display: flex; align-items: center; justify-content: space-between; gap: 0.5rem }

/* A row of a sheet that can be clicked. */
.paper > .line {
  display: flex;
  align-items: center;
  justify-content: space-between;
  gap: 0.5rem;
  margin: -0.25rem -0.5rem;
  padding: 0.35rem 0.5rem;
  border-radius: var(--radius);
  color: inherit;
  text-decoration: none;
}
.paper > .line:hover { background: var(--desk) }

/* A row with a title and a note, and then its badges and buttons. */
.entry { display: flex; align-items: center; gap: 0.5rem }
.entry > :first-child { flex: 1; overflow-wrap: anywhere }
.entry small { display: block; color: var(--muted-foreground) }

form.one-line { display: flex; flex-flow: row wrap; gap: 0.5rem; max-width: none }
form.one-line > * { width: auto; margin: 0 }
form.one-line > input { flex: 1 1 12rem }

.with-aside { display: grid; grid-template-columns: minmax(0, 1fr); gap: 2rem; align-items: start }
.with-aside > aside { display: grid; gap: 1rem }

@media (width >= 60rem) {
  .with-aside { grid-template-columns: minmax(0, 1fr) 22rem }
}

dialog.roomy { width: 42rem }
dialog.roomy > * + * { margin-top: 1.1rem }

/* A footer's button that stands away from the rest. */
.apart { margin-inline-end: auto }
