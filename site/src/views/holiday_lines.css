.holiday-lines { display: flex; flex-wrap: wrap; gap: 0 0.9rem; color: var(--muted-foreground); font-size: 0.8rem; }
