.rule { display: flex; flex-wrap: wrap; align-items: end; gap: 0.5rem; }
.rule > * { flex: 1 1 auto; width: auto; }

.exact { display: grid; grid-template-columns: repeat(2, minmax(0, 1fr)) auto; gap: 0.5rem; }
.exact button { align-self: end; }
.link { justify-self: start; }
