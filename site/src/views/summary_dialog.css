.summary { width: 46rem; max-width: calc(100vw - 1rem); }
.buttons { margin-bottom: 1rem; }

h2 { margin: 0 0 0.4rem; font-size: 1.5rem; }
p { margin: 0 0 1rem; }

section {
  display: grid;
  grid-template-columns: 10rem 1fr;
  align-items: baseline;
  gap: 0 1rem;
  padding: 0.55rem 0;
  border-top: 1px solid var(--border);
  break-inside: avoid;
}

ul { margin: 0; padding: 0; list-style: none; }

.signatures { display: flex; gap: 2rem; margin-top: 3rem; break-inside: avoid; }
.signatures p { flex: 1; margin: 0; padding-top: 0.3rem; border-top: 1px solid; font-size: 0.8rem; }

@media screen and (max-width: 44rem) {
  section { grid-template-columns: 1fr; }
}

@media print {
  .summary { width: auto; }
  .buttons { display: none; }
}
