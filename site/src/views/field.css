.setting { display: flex; align-items: center; justify-content: space-between; }
.setting .input { flex: 0 0 7.5rem; }
.setting input { width: 100%; min-width: 0; }
