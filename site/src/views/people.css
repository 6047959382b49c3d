article, form { padding-top: 0.9rem; border-top: 1px solid var(--border); }
form { max-width: none; }
.name { flex: none; width: 9.5rem; }
header .name { font: 700 1.05rem var(--font-heading); }
