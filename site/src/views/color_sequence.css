.colors { display: grid; gap: 0.5rem; }
.sequence { --swatch-size: 1.6rem; display: flex; flex-wrap: wrap; gap: 0.3rem; }
.sequence :global(li) { gap: 0; padding: 0.25rem 0.45rem 0.25rem 0.1rem; }
.sequence button { display: flex; min-height: 0; padding: 0; border-radius: 50%; }
.sequence [aria-pressed="true"] { box-shadow: 0 0 0 2px var(--panel), 0 0 0 4px var(--gold); }
