.make-up { font-size: 0.84rem; }
p { margin: 0; }
ul { display: grid; gap: 0.35rem; margin: 0.4rem 0 0; padding: 0; list-style: none; }

li {
  display: flex;
  align-items: center;
  justify-content: space-between;
  gap: 0.4rem;
  padding: 0.45rem 0.6rem;
  border: 1px solid var(--border);
  border-radius: 0.6rem;
  background: var(--desk);
  line-height: 1.35;
}

li:hover { border-color: var(--primary); }
b { font-weight: 600; }
small { font-size: 0.72rem; }
button { flex: none; }
