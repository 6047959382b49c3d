.choices { display: grid; grid-template-columns: minmax(0, 2fr) minmax(0, 1fr); gap: 0.75rem; }
.cycle { display: grid; grid-template-columns: auto repeat(7, minmax(0, 1fr)); align-items: center; gap: 3px; }
.row { --gap: 0.4rem; }

small { color: var(--muted-foreground); font-size: 0.72rem; text-align: center; white-space: nowrap; }
.week { padding-right: 0.3rem; text-align: right; }

.cycle button {
  display: block;
  height: 2.2rem;
  padding: 0 0.15rem;
  overflow: hidden;
  border-radius: 0.45rem;
  background: var(--home);
  color: var(--on-home);
  font-size: 0.75rem;
  font-weight: 600;
  text-align: center;
  text-overflow: ellipsis;
  white-space: nowrap;
  transition: background-color 0.15s;
}

.cycle button:hover { filter: brightness(1.1); }
