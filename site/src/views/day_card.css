.day-card { display: grid; gap: 0.6rem; width: 18rem; padding: 0.6rem; font-size: 0.84rem; }
h3 { margin: 0; font-size: 1.1rem; }

.child-day { padding-left: 0.6rem; border-left: 4px solid var(--home); color: var(--muted-foreground); }
b { color: var(--foreground); }

form {
  display: grid;
  grid-template-columns: 1fr auto;
  align-items: end;
  gap: 0.5rem;
  padding-top: 0.5rem;
  border-top: 1px solid var(--border);
}

label { font-size: 0.78rem; font-weight: 400; }
input { width: 100%; }
button { align-self: end; }
