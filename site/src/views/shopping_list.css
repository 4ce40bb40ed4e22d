dl { display: flex; flex-wrap: wrap; justify-content: space-between; gap: 1rem; margin: 0; font-size: 1.4rem; }
.unpriced { margin: 0; font-weight: 600; }

/* A column grows before it would cut off a number. */
.lines :global(div table) { table-layout: auto; }
.lines :global(td.wrap) { min-width: 0; overflow-wrap: normal; }
.price { width: 11.5rem; padding-left: 0.4rem; margin-left: auto; }
.price :global(label.setting) { gap: 0.4rem; }
.price :global(.setting span.input) { flex: 1; flex-wrap: nowrap; white-space: nowrap; }

@media screen {
  .printed { display: none; }
  .lines :global(tr td.wrap:nth-child(3)) { min-width: 12.2rem; }
}

@media print {
  .unpriced { margin-bottom: 1.2rem; }
}
