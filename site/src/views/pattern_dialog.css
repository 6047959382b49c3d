.pattern-dialog { width: 38rem; max-width: calc(100vw - 1rem); }
p { margin: 0; }
