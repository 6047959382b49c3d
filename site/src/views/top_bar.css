header { display: flex; flex-wrap: wrap; align-items: center; gap: 0.25rem 0; padding: 0.6rem 0; }
h1 { display: flex; align-items: center; margin: 0; font-size: 1.35rem; white-space: nowrap; }
nav { margin-left: 2rem; }
.tools { display: flex; align-items: center; gap: 0.15rem; margin-left: auto; }

.house { display: flex; color: var(--home); font-size: 1.5rem; }
.house + .house { margin: 0 0.45rem 0 -0.15rem; }

@media (max-width: 52rem) {
  nav { order: 1; width: 100%; margin: 0; }
}

@media print {
  nav, .tools { display: none; }
}
