dialog.ledger { width: min(52rem, 100vw - 1rem); max-width: none; }

/* With large text on a phone, the choice of order wraps, and a cell's label takes less room. These
   elements are data_table's. */
@media (width < 22rem) {
  .ledger :global(.table-order) { flex-wrap: wrap; }
  .ledger :global(.table-order select) { flex-basis: 100%; }
  .ledger :global(td:not(:first-child)) { padding-left: 4.5rem; }
  .ledger :global(td:not(:first-child))::before { width: 4rem; margin-left: -4.5rem; }
}
