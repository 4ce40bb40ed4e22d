.group { display: grid; grid-template-columns: minmax(0, 1fr); gap: 0.5rem; }
summary b { flex: 1; font-weight: 600; }
small { display: block; color: var(--muted-foreground); font-size: 0.8rem; font-weight: 400; }
