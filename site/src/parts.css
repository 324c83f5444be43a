.who { display: inline-flex; align-items: center; gap: 0.65rem; min-width: 0; text-align: start }
.who b { display: block; font-weight: 600 }
.who small { display: block; color: var(--muted-foreground); font-weight: 400 }
.company { border-radius: 22% }
.search { display: grid }
