.running-head { display: none; }

/* On paper the app is a table, whose header the browser repeats and makes room for on each page. */
@media print {
  .running-head { display: table-header-group; break-inside: avoid; }

  p {
    display: flex;
    align-items: start;
    justify-content: space-between;
    gap: 1.5rem;
    max-width: none;
    margin: 0 0 1rem;
    padding-bottom: 0.3rem;
    border-bottom: 1px solid;
  }

  p > :global(strong) { flex: none; }

  /* A header over a quarter of a page tall isn't repeated, and a name from a file has no limit. */
  span { max-height: 3lh; overflow: hidden; overflow-wrap: anywhere; }
}
