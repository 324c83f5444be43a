.desk { display: grid; grid-template-columns: minmax(0, 1fr) 22rem; gap: 2rem; align-items: start }

@media (width < 60rem) {
  .desk { grid-template-columns: minmax(0, 1fr) }
}
