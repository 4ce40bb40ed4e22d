.checks {
  display: grid;
  align-content: start;
  gap: 1.3rem;
  max-height: var(--checks-height, none);
  padding: 1rem;
  overflow-y: auto;
  background: var(--panel);
}

.outcome { display: grid; align-content: start; gap: 0.5rem; }

.verdict {
  padding: 0.7rem 0.85rem;
  border: 1px solid;
  border-radius: 0.6rem;
  background: var(--destructive-soft);
  color: var(--destructive);
}

.verdict.ready { background: var(--success-soft); color: var(--success); }
strong { display: flex; align-items: center; gap: 0.5rem; font-size: 1.1rem; }
.verdict ul { margin: 0.4rem 0 0; padding-left: 1.1rem; color: var(--foreground); }

.gauge > span, .gauge small, dt { color: var(--muted-foreground); }
.gauge p { display: flex; align-items: baseline; justify-content: space-between; margin: 0 0 0.3rem; }
.gauge b { font-size: 1.55rem; font-variant-numeric: tabular-nums; }
.track { position: relative; height: 0.5rem; border-radius: 1rem; background: var(--line); }
.level { height: 100%; border-radius: inherit; background: var(--success-mark); }
.limit { position: absolute; inset-block: -0.25rem; width: 2px; background: var(--foreground); }
.over b { color: var(--destructive); }
.over .level { background: var(--destructive); }

.figures { display: block; columns: var(--figure-columns, auto); column-gap: 1.5rem; margin: 0; }

.figures div {
  display: flex;
  align-items: baseline;
  justify-content: space-between;
  gap: 0.5rem;
  padding: var(--figure-spacing, 0.55rem) 0;
  border-top: 1px solid var(--line);
}

dd { margin: 0; font-size: 1.05rem; font-weight: 600; font-variant-numeric: tabular-nums; }

/* Here they're under the stage, where there's width to spare. */
@media (max-width: 70rem) {
  .checks { grid-template-columns: 1fr 1fr; gap: 0.75rem 1.5rem; border-top: 1px solid var(--line); }
  .outcome, .figures { grid-column: 1 / -1; }
}
