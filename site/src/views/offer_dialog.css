/* Only the list scrolls, so the warning and both buttons stay in reach. */
.offer { display: flex; flex-direction: column; width: 38rem; max-width: calc(100vw - 1rem); }
.offer > :global(p) { margin-bottom: 0; }

.changes {
  min-height: 4rem;
  padding: 0.6rem 0.8rem;
  overflow-y: auto;
  border-radius: 0.6rem;
  background: var(--desk);
}

.alert { margin: 0 0 0.6rem; }
section + section { margin-top: 0.9rem; }
