/* It hangs from the top, so that its nights don't move under the pointer when a warning appears. */
.pattern-dialog { width: 46rem; max-width: calc(100vw - 1rem); margin-top: 1rem; }
p { margin: 0; }
