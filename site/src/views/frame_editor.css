.frames { display: grid; grid-template-columns: 1fr 1fr; gap: 0.5rem; }

.frame {
  display: flex;
  align-items: center;
  gap: 0.5rem;
  padding: 0.7rem 0.5rem;
  border: 1px solid var(--line);
  border-radius: 0.6rem;
}

.frame[aria-pressed="true"] { border-color: var(--gold); background: var(--raised); color: var(--gold); }
.frame svg { flex: none; width: 2.6rem; height: 2.4rem; fill: none; stroke: currentColor; stroke-linecap: round; }

.switch { display: flex; align-items: center; gap: 0.75rem; }
small { display: block; color: var(--muted-foreground); font-weight: normal; }
