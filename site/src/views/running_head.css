.running-head { display: none; }

/* On paper the app is a table, whose header the browser repeats and makes room for on each page. */
@media print {
  .running-head { display: table-header-group; break-inside: avoid; }

  p {
    display: flex;
    align-items: start;
    justify-content: space-between;
    gap: 1.5rem;
    max-width: none;
    margin: 0 0 1rem;
    padding-bottom: 0.3rem;
    border-bottom: 1px solid;
  }

  p > :global(strong) { flex: none; }

  /* A header isn't repeated if it takes over a quarter of the page, and a file's name has no limit. */
  span { max-height: 3lh; overflow: hidden; overflow-wrap: anywhere; }
}
