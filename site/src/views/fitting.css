.turntable { display: flex; flex: 1; min-height: 0; cursor: grab; touch-action: pan-y; user-select: none; }
.turntable:active { cursor: grabbing; }
input { width: min(12rem, 35vw); }
