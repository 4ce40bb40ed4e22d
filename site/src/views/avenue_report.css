.caption { padding: 0.8rem 1rem; border-top: 1px solid var(--line); text-align: center; }
h2 { margin: 0; color: var(--gold); font-size: 1.15rem; }
p { margin: 0.2rem 0 0; color: var(--muted-foreground); }
