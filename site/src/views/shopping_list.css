dl { display: flex; flex-wrap: wrap; justify-content: space-between; gap: 1rem; margin: 0; font-size: 1.4rem; }
.unpriced { margin-top: 0; font-weight: 600; }

@media screen {
  .printed { display: none; }
}
