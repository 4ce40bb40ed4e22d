.group { display: grid; grid-template-columns: minmax(0, 1fr); gap: 0.5rem; }
h2 small { color: var(--muted-foreground); font: 0.8rem var(--font-sans); letter-spacing: 0; }

.rings { gap: 0.25rem; }
.rings :global(li) { gap: 0.2rem; padding: 0.05rem 0.2rem; }
.rings :global(li:has([aria-pressed="true"].choose)) { border-color: var(--gold); background: var(--raised); }

.ring { display: flex; flex: 1; align-items: center; min-width: 0; }
.choose { display: flex; flex: 1; align-items: center; gap: 0.1rem; padding: 0.3rem; white-space: nowrap; }
.choose b { width: 1.2rem; color: var(--gold); }
.choose span { margin-right: auto; }

.choices { display: grid; grid-template-columns: 1.05fr 1.1fr 0.9fr; gap: 0.4rem; margin-bottom: 0.3rem; }
.choices select { width: 100%; min-width: 0; }
