ol { display: grid; grid-template-columns: minmax(0, 1fr); gap: 0.6rem; margin: 0; padding: 0; list-style: none; }
b { font-weight: 600; }
small { display: block; color: var(--muted-foreground); font-size: 0.8rem; }
.row { --gap: 0.4rem; }

.later { display: flex; align-items: center; padding: 0.5rem 0.4rem 0.5rem 0.8rem; border-radius: 0.6rem; background: var(--desk); }
.later > div { flex: 1; }
