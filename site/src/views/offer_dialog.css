/* Only the list scrolls, so the warning and both buttons stay in reach. */
.offer { display: flex; flex-direction: column; width: 38rem; max-width: calc(100vw - 1rem); }
.offer > :global(p) { margin-bottom: 0; }

.changes {
  min-height: 4rem;
  padding: 0.6rem 0.8rem;
  overflow-y: auto;
  border-radius: 0.6rem;
  background: var(--desk);
}

.alert { margin: 0 0 0.6rem; }
section + section { margin-top: 0.9rem; }
ul { margin: 0; padding: 0; list-style: none; font-size: 0.84rem; }
li { padding: 0.45rem 0; }
li + li { border-top: 1px solid var(--border); }
h4 { margin: 0 0 0.15rem; font-size: inherit; }

dl { display: grid; grid-template-columns: max-content 1fr; gap: 0.1rem 0.75rem; margin: 0; }
dt { color: var(--muted-foreground); font: inherit; }
dd { margin: 0; }
