address {
  display: grid;
  padding: 0.8rem 1rem;
  border: 1px solid var(--border);
  border-top: 5px solid #c4423a;
  border-radius: 4px;
  background: var(--paper);
  font: 0.9rem / 1.5 var(--font-typed);
  overflow-wrap: anywhere;
}

@media print {
  footer { display: none }
}
