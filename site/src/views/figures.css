.figures { display: flex; flex-wrap: wrap; gap: 0.75rem; }
.paper { padding: 0.7rem 1rem 0.3rem; }

.child {
  display: grid;
  flex: 3 1 16.5rem;
  grid-template-columns: repeat(2, minmax(0, 1fr));
  align-content: start;
  gap: 0.3rem 0.75rem;
}

.family { display: flex; flex: 1 1 8.75rem; flex-wrap: wrap; align-content: end; }
.family > div { flex: 1 1 6.5rem; }

header { display: flex; grid-column: 1 / -1; align-items: center; }
h3 { margin: 0 0.6rem 0 0; font-size: 1.15rem; }
.ribbon { transition: flex-grow 0.3s; }

dl, dd, dt { margin: 0; }
dl { display: block; gap: 0; }
dt, small { color: var(--muted-foreground); font: 400 0.72rem/1.5 var(--font-sans); }
strong { font-size: 1.4rem; line-height: 1.15; font-variant-numeric: tabular-nums; }
b { font-size: 0.85rem; }

.if-agreed {
  height: 1.05rem;
  color: var(--primary-text);
  font-size: 0.72rem;
  font-weight: 600;
  line-height: 0.85rem;
  white-space: nowrap;
}

/* On a phone, the calendar comes first. */
@media screen and (max-width: 44rem) {
  .figures { order: 1; }
}
