header { display: flex; flex-wrap: wrap; align-items: start; gap: 0.5rem 1rem; }
hgroup { flex: 1 1 16rem; }

.holiday-row { display: flex; flex: 1; align-items: center; }
.holiday-row > div { flex: 1; }
b { font-weight: 600; }
