.top-bar {
  display: flex;
  align-items: center;
  gap: 0.4rem;
  padding: 0.55rem 1rem;
  border-bottom: 1px solid var(--line);
}

.top-bar h1 {
  display: flex;
  align-items: center;
  gap: 0.5rem;
  margin: 0 1rem 0 0;
  color: var(--gold);
  font-size: 1.3rem;
  white-space: nowrap;
}

.name { flex: 0 1 16rem; min-width: 0; margin-right: auto; }

@media (max-width: 50rem) {
  .top-bar { flex-wrap: wrap; gap: 0.3rem 0; padding: 0.5rem 0.6rem; }
  .top-bar h1 { flex-basis: 100%; margin: 0; font-size: 1.1rem; }
  .name { flex: 1 1 5rem; }
}
