dl { display: flex; flex-wrap: wrap; justify-content: space-between; gap: 1rem; margin: 0; font-size: 1.4rem; }
h3 { --swatch-size: 1.5rem; display: flex; align-items: center; gap: 0.5rem; }

/* The colors' columns line up, but one grows before it would cut off a number. */
section :global(div table) { table-layout: auto; }
section :global(thead th) { width: 11%; white-space: normal; }
section :global(thead th:first-child) { width: 22%; }
section :global(thead th:nth-last-child(3)) { width: 15%; }
section :global(thead th:nth-last-child(2)) { width: 19%; }
section :global(thead th:nth-child(5):nth-last-child(4)) { width: 19%; }
section :global(td.wrap) { min-width: 0; overflow-wrap: normal; }
.pile span { white-space: nowrap; }
small { display: block; font-size: 0.8rem; }
.too-few { color: var(--destructive); font-weight: 600; }
.count { width: 6rem; margin-left: auto; }
.count :global(.setting span.input) { flex: 1; flex-wrap: nowrap; gap: 0; }
.count :global(.muted) { display: none; }
.count :global(input) { text-align: right; }

/* Paper has the count that's in use, even while the field holds one that's refused. */
@media print {
  section :global(tr > :last-child) { display: none; }
}

@media screen and (max-width: 30rem) {
  section :global(tr :is(th, td)) { padding-inline: 0.1rem; font-size: 0.75rem; }
  .pile + .pile { margin-top: 0.3rem; }
}
