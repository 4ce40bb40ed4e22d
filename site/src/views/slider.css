.slider { display: grid; grid-template-columns: 6.2rem 1fr 3.2rem; align-items: center; gap: 0.4rem; }
.slider input { width: 100%; min-width: 0; margin: 0; }
.slider b { text-align: right; white-space: nowrap; font-variant-numeric: tabular-nums; }
