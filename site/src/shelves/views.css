.views { display: flex; flex-wrap: wrap; align-items: center; gap: 0.4rem }

.view {
  display: flex;
  align-items: center;
  border: 1px solid var(--border);
  border-radius: 1rem;
  background: var(--paper);
}
.view button { padding: 0.3rem 0.8rem }
.view :global(button) { border-radius: inherit; background: none; color: inherit }
.view :global(.icon) { margin-inline-start: -0.6rem }
.view:has([aria-pressed="true"]) { background: var(--primary); color: var(--primary-foreground) }
