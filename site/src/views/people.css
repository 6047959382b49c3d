article, form { padding-top: 0.9rem; border-top: 1px solid var(--border); }
form { max-width: none; }
.name { flex: 1; width: 5rem; max-width: 10rem; }
header .name { font: 700 1.05rem var(--font-heading); }

.title { display: flex; flex-wrap: wrap; align-items: start; gap: 0.5rem 1rem; }
.title hgroup { flex: 1 1 16rem; }
