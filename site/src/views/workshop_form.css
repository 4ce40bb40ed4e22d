.group { display: grid; gap: 0.5rem; }
