.message { gap: 1rem 2rem; overflow-wrap: anywhere }
.message p, .message h2 { margin: 0 }

.addressee, .draft { display: grid; grid-template-columns: minmax(0, 1fr); align-content: start; gap: 0.75rem }
.addressee > a { color: inherit; text-decoration: none }

.draft { padding-inline-start: 1rem; border-inline-start: 3px solid var(--kraft) }
.text { white-space: pre-wrap; user-select: all }

@media (width >= 60rem) {
  .message { grid-template-columns: 21rem minmax(0, 1fr) }
}
