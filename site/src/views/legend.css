.legend {
  display: flex;
  flex-wrap: wrap;
  gap: 0.25rem 0.9rem;
  margin: 0 0 0.9rem;
  padding: 0 0 0.7rem;
  border-bottom: 1px solid var(--border);
  color: var(--muted-foreground);
  font-size: 0.75rem;
  list-style: none;
}

.legend li { display: flex; align-items: center; gap: 0.35rem; }
.legend .ribbon { width: 1.3rem; margin: 0; }

.holiday-swatch {
  width: 0.9rem;
  height: 0.9rem;
  border-radius: 3px;
  background: var(--holiday);
}

@media (forced-colors: active) {
  .holiday-swatch { background: Canvas; box-shadow: inset 0 0 0 2px LinkText; forced-color-adjust: none; }
}
