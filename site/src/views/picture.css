.picture { position: relative; flex: 1; min-height: var(--picture-height, 0); }

/* Paper gets what was painted for the window, in a space of another shape. */
canvas { position: absolute; inset: 0; width: 100%; height: 100%; object-fit: contain; }
