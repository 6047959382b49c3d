.stepper { display: flex; align-items: center; }
h2 { margin: 0 0.5rem; font-size: 1.5rem; white-space: nowrap; }

@media print {
  button { display: none; }
}
