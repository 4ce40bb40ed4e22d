.group { display: grid; gap: 0.5rem; }
.setting { display: grid; grid-template-columns: 1fr 7.5rem; align-items: center; }
.setting input { width: 100%; min-width: 0; }
.refusal { margin: 0; color: var(--destructive); font-size: 0.85rem; }
