form { display: grid; grid-template-columns: 1fr 1fr; gap: 0.5rem; margin: 0; }
form > * { margin: 0; min-width: 0; }
form :is(select, input) { width: 100%; min-width: 0; }
form > :is(p, button) { grid-column: 1 / -1; justify-self: stretch; }

.stored :global(table) { width: 100%; table-layout: fixed; }
.stored :global(:is(th, td)) { height: auto; padding: 0.25rem 0.2rem; background: var(--panel); white-space: normal; }
.stored :global(th[aria-label="Count"]) { width: 8.5rem; }
.count { display: flex; align-items: start; gap: 0.1rem; }
.count > div { flex: 1; min-width: 0; }
.count :global(label.setting .input) { flex: 1; }
