dl { display: flex; flex-wrap: wrap; justify-content: space-between; gap: 1rem; margin: 0; font-size: 1.4rem; }
