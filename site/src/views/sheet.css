.print-bar { padding: 0.75rem; text-align: center; }

.paper {
  --background: #fffdf8;
  --card: #fffdf8;
  --muted: #f4efe4;
  --secondary: #f4efe4;
  --accent: #ebe3d2;
  --border: #ddd4c3;
  --muted-foreground: #635a6e;
  display: flex;
  flex: none;
  flex-direction: column;
  gap: 1.4rem;
  width: min(100% - 1.5rem, 50rem);
  margin: 0 auto 1.5rem;
  padding: clamp(0.9rem, 2.2vw, 2rem);
  border-radius: 0.3rem;
  background: var(--background);
  color: var(--foreground);
}

/* A column grows before it would cut off a number, and rows are close enough to save paper. */
article :global(table) { width: 100%; }
article :global(td.wrap) { min-width: 0; overflow-wrap: normal; }
article :global(:is(th, td)) { height: auto; padding: 0.25rem 0.3rem; background: var(--background); }
.paper :global(h3) { margin: 0 0 0.2rem; font-size: 1rem; break-after: avoid; }
.paper :global(:is(section, tr)) { break-inside: avoid; }
.paper :global(.hint) { max-width: none; }

header {
  display: flex;
  flex-wrap: wrap;
  align-items: start;
  justify-content: space-between;
  gap: 0.75rem;
  padding-bottom: 1rem;
  border-bottom: 2px solid;
}

hgroup p { margin: 0; font-size: 0.8rem; letter-spacing: 0.12em; text-transform: uppercase; }
h2 { margin: 0; font: 700 2rem var(--font-heading); overflow-wrap: anywhere; }
.totals { display: flex; flex-wrap: wrap; justify-content: space-between; gap: 1rem; margin: 0; font-size: 1.4rem; }
dt { color: var(--muted-foreground); font-size: 0.8rem; }
dd { margin: 0; font-weight: 600; }

.basis { display: flex; flex-wrap: wrap; gap: 0.2rem 2rem; margin: 0; padding: 0; list-style: none; }
.basis li { margin: 0; }
.basis .hint { flex-basis: 100%; }

@media print {
  .print-bar { display: none; }
  .paper { --background: white; display: block; width: auto; margin: 0; padding: 0; }
  .paper > :global(*) { margin-bottom: 1.2rem; }

  /* However long the name is, the reasons stay on the first page. */
  h2 { max-height: 3lh; overflow: hidden; }
}
