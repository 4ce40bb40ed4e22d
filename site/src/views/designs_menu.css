.earlier { display: grid; grid-template-columns: minmax(0, 1fr) auto; }
.earlier > :global(:first-child) { white-space: normal; overflow-wrap: anywhere; }
.earlier > :global(:last-child) { justify-content: center; min-width: 2.75rem; }
.earlier :global(svg) { flex: none; }
