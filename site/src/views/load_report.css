.report { display: flex; flex: 1; flex-wrap: wrap; gap: 0.5rem; padding: 0.5rem 1rem; }
.figure { display: flex; flex: 4 1 var(--picture-row, 16rem); min-height: var(--picture-height, 20rem); }
.figure > :global(*) { max-width: var(--tall-picture-width, none); margin-inline: auto; }

.parts {
  display: grid;
  flex: 1 1 19rem;
  align-self: center;
  gap: 0.75rem;
  min-width: 0;
  padding: 0.5rem 0.9rem 0.9rem;
  border: 1px solid var(--line);
  border-radius: 0.75rem;
  background: var(--night);
}
