.table-top { position: relative; flex: 1; min-height: var(--picture-height, 12rem); }
.table-top > :global(*) { position: absolute; inset: 0; }
.table-top :global(.zoomable-frame) { background: none; }
.hint { flex-basis: 100%; max-width: none; }

.gap-notice {
  display: flex;
  align-items: center;
  justify-content: space-between;
  gap: 0.75rem;
  margin: 0.4rem 1rem;
  padding: 0.45rem 0.75rem;
  border: 1px solid var(--bald);
  border-radius: 0.6rem;
}

.gap-notice p { margin: 0; }
.gap-notice button { flex: none; }
