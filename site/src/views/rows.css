ul { margin: 0; padding: 0; list-style: none; font-size: 0.84rem; }
li { padding: 0.45rem 0; }
li + li { border-top: 1px solid var(--border); }
h4 { margin: 0 0 0.15rem; font-size: inherit; }

dl { display: grid; grid-template-columns: max-content 1fr; gap: 0.1rem 0.75rem; margin: 0; }
dt { color: var(--muted-foreground); font: inherit; }
dd { margin: 0; }
