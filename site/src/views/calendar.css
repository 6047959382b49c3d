.months {
  display: grid;
  grid-template-columns: repeat(auto-fit, minmax(max(11.5rem, 21%), 1fr));
  gap: 1.1rem 1.4rem;
}

.how { justify-content: space-between; margin-bottom: 0.5rem; }
.how p { display: flex; align-items: center; gap: 0.4rem; margin: 0; font-weight: 500; }

.drag-count {
  position: fixed;
  z-index: 5;
  top: 0.75rem;
  left: 50%;
  margin: 0;
  padding: 0.5rem 1.1rem;
  border-radius: 2rem;
  background: var(--home);
  color: var(--on-home);
  box-shadow: 0 4px 16px #0003;
  font-weight: 600;
  translate: -50%;
  pointer-events: none;
}

.drag-count.taking-back { background: var(--foreground); color: var(--background); }

.by-touch { display: none; }

@media (pointer: coarse) {
  .by-touch { display: inline; }
  .by-mouse { display: none; }
}

@media print {
  .months { grid-template-columns: repeat(auto-fit, minmax(21%, 1fr)); gap: 0.6rem 1rem; }
}
