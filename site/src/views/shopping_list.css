.unpriced { margin: 0; font-weight: 600; }

.price { width: 11.5rem; padding-left: 0.4rem; margin-left: auto; }
.price :global(label.setting) { gap: 0.4rem; }
.price :global(.setting span.input) { flex: 1; flex-wrap: nowrap; white-space: nowrap; }

@media screen {
  .printed { display: none; }
  .lines :global(td[data-label="Price"]) { min-width: 12.2rem; }
}

@media print {
  .unpriced { margin-bottom: 1.2rem; }
}
