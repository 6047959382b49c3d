.make-up { font-size: 0.84rem; }
p { margin: 0; }
ul { display: grid; gap: 0.35rem; margin: 0.4rem 0 0; padding: 0; list-style: none; }

li {
  display: grid;
  grid-template-columns: 1fr auto;
  align-items: center;
  gap: 0.15rem 0.4rem;
  padding: 0.45rem 0.6rem;
  border: 1px solid var(--border);
  border-radius: 0.6rem;
  background: var(--desk);
  line-height: 1.35;
}

li:hover, li.previewed { border-color: var(--primary); }
b { grid-column: 1 / -1; font-weight: 600; }
small { grid-column: 1 / -1; font-size: 0.72rem; }
.steps { grid-column: 1 / -1; justify-self: start; display: flex; gap: 0.3rem; margin: 0.1rem 0; }
.steps:focus-visible { border-radius: var(--radius); outline: 2px solid var(--primary); }
