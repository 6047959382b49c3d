.page { max-width: 92rem; margin: 0 auto; padding: 0 clamp(0.5rem, 2vw, 1.25rem) 3rem; }
main :global([role=tabpanel]) { margin: 0; padding: 0; }
.heading { justify-content: space-between; }

.with-side,
.halves { display: grid; grid-template-columns: minmax(0, 1fr); align-items: start; gap: 0.75rem; }

@media screen and (min-width: 60rem) {
  .with-side { grid-template-columns: minmax(0, 1fr) 21.5rem; }
  .halves { grid-template-columns: repeat(2, minmax(0, 1fr)); }

  aside {
    position: sticky;
    top: 0.75rem;
    max-height: calc(100dvh - 4.25rem);
    overflow-y: auto;
    scrollbar-width: thin;
  }
}

@media print {
  .page { padding: 0; }
}
