.overview { display: flex; flex-wrap: wrap; align-items: center; gap: 1rem; }
.drawing { --bald: #008b9b; flex: 3 1 18rem; height: 18rem; }
dl { display: flex; flex: 1 1 11rem; flex-direction: column; gap: 0.6rem; margin: 0; }

/* This is a box to tick with a pen. */
.tick::before {
  content: "";
  display: inline-block;
  width: 0.75rem;
  height: 0.75rem;
  margin-right: 0.5rem;
  border: 1px solid;
  vertical-align: -0.1rem;
}

/* Every ring's table has the same columns. */
section :global(table) { table-layout: fixed; }
section :global(th:is([aria-label="Socket"], [aria-label="Color"])) { width: 23%; }

@media screen and (max-width: 30rem) {
  section :global(tr :is(th, td)) { padding-inline: 0.1rem; font-size: 0.75rem; }
  section :global(table) { table-layout: auto; }
  .tick::before { content: none; }
}

/* This leaves room on the first page for a ring of fifteen steps. */
@media print {
  .drawing { height: 14.5rem; }
  dl { gap: 0.4rem; }
}
