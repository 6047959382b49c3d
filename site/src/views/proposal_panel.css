.proposal { display: grid; grid-template-columns: minmax(0, 1fr); gap: 0.75rem; outline: none; }
p { margin: 0; }

ul { margin: 0; padding: 0; list-style: none; font-size: 0.84rem; }
li + li { margin-top: 0.15rem; }
b { font-weight: 600; }

.holidays { padding: 0.5rem 0.7rem; border-radius: 0.5rem; background: var(--holiday); }
.holidays h3 { color: var(--holiday-ink); }
.added_handovers li::before { content: "◆ " / ""; }
.removed_handovers li { color: var(--muted-foreground); }

footer {
  margin: 0 -1.1rem -1rem;
  padding: 0.75rem 1.1rem;
  border-top: 1px solid var(--border);
  border-radius: 0 0 0.9rem 0.9rem;
  background: var(--paper);
}

footer button { flex: 1; }

.jump {
  position: sticky;
  bottom: 0.75rem;
  order: 2;
  justify-self: end;
  border-radius: 2rem;
  box-shadow: 0 4px 16px #0004;
}

@media (min-width: 60rem) {
  footer { position: sticky; bottom: 0; }
  .jump { display: none; }
}
