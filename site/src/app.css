.page { max-width: 92rem; margin: 0 auto; padding: 0 1.25rem 3rem; }
.top { display: flex; align-items: center; gap: 0.25rem; padding: 0.7rem 0; }

h1 {
  display: flex;
  align-items: center;
  margin: 0 auto 0 0;
  font-size: 1.35rem;
  white-space: nowrap;
}

.house { display: flex; color: var(--home); font-size: 1.5rem; }
.house + .house { margin: 0 0.45rem 0 -0.15rem; }

.with-side { display: grid; grid-template-columns: minmax(0, 1fr); align-items: start; gap: 0.75rem; }

@media screen and (min-width: 60rem) {
  .with-side { grid-template-columns: minmax(0, 1fr) 21.5rem; }

  aside {
    position: sticky;
    top: 0.75rem;
    max-height: calc(100dvh - 1.5rem);
    overflow-y: auto;
    scrollbar-width: thin;
  }
}
