.picture { position: relative; flex: 1; min-height: var(--picture-height, 0); }
canvas { position: absolute; inset: 0; width: 100%; height: 100%; }
