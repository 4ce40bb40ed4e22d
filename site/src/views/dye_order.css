dl { display: flex; flex-wrap: wrap; justify-content: space-between; gap: 1rem; margin: 0; font-size: 1.4rem; }
h3 { --swatch-size: 1.5rem; display: flex; align-items: center; gap: 0.5rem; }
section :global(thead th:first-child) { width: 28%; }
section :global(td.bundles) { font-weight: 700; }
