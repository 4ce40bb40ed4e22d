.swatch {
  display: inline-block;
  flex: none;
  width: var(--swatch-size, 1rem);
  height: var(--swatch-size, 1rem);
  vertical-align: -0.15rem;
  stroke: rgb(140 130 150 / 0.6);
}

.dyes { --swatch-size: 1.7rem; display: flex; flex-wrap: wrap; gap: 0.4rem; }
.dyes button { display: flex; width: auto; min-height: 0; padding: 0; border-radius: 50%; }
.dyes button:hover { scale: 1.12; }
.dyes [aria-pressed="true"] { box-shadow: 0 0 0 2px var(--panel), 0 0 0 4px var(--foreground); }
