h3 { --swatch-size: 1.5rem; display: flex; align-items: center; gap: 0.5rem; }

/* These widths line up the colors' tables. */
section :global(th) { width: 8%; white-space: normal; }
section :global(th[aria-label="Plume"]) { width: 22%; }
section :global(th[aria-label="From the store"]) { width: 13%; }
section :global(th[aria-label="Bundle size"]) { width: 10%; }
section :global(th:is([aria-label="Bundles"], [aria-label="Our count"])) { width: 15.5%; }
.pile span, .length { white-space: nowrap; }
small { display: block; font-size: 0.8rem; text-wrap: balance; }
.too-few { color: var(--destructive); font-weight: 600; }
.count { width: 6rem; margin-left: auto; }
.count :global(.setting span.input) { flex: 1; flex-wrap: nowrap; gap: 0; }
.count :global(.muted) { display: none; }
.count :global(input) { text-align: right; }

/* Where the columns wouldn't fit, each line is a card, with a heading over each of its numbers. */
@media screen {
  section { container-type: inline-size; }

  @container (max-width: 35rem) {
    section :global(div :is(table, tbody)) { display: block; }
    section :global(div thead) { display: none; }

    section :global(tbody tr) {
      display: grid;
      grid-template-columns: repeat(4, 1fr);
      gap: 0.4rem 0.75rem;
      padding: 0.6rem 0;
      border-bottom: 1px solid var(--border);
    }

    section :global(tbody tr td[data-label]) { padding: 0; border: 0; overflow: visible; text-align: left; }
    section :global(td[data-label="Plume"]) { grid-column: 1 / -1; font-weight: 600; }
    section :global(td[data-label="From the store"]) { grid-area: 3 / 1 / auto / -1; }
    section :global(td:is([data-label="Bundles"], [data-label="Our count"])) { grid-column: span 2; }

    section :global(td:not([data-label="Plume"])::before) {
      content: attr(data-label);
      display: block;
      color: var(--muted-foreground);
      font-size: 0.8rem;
    }

    .count { width: auto; }
  }
}

/* Paper has the count that's in use, even while the field holds one that's refused. */
@media print {
  section :global(:is(th[aria-label="Our count"], td[data-label="Our count"])) { display: none; }
}
