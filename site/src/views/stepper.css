.stepper { display: flex; align-items: center; gap: 0.15rem; }
h2 { margin: 0; font-size: 1.6rem; text-align: center; white-space: nowrap; }
