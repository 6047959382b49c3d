.month { break-inside: avoid; }

h3 {
  margin: 0 0 0.25rem;
  font-size: 1.05rem;
}

.weekdays,
.days {
  display: grid;
  grid-template-columns: repeat(7, minmax(0, 1fr));
}

.weekdays {
  color: var(--muted-foreground);
  font-size: 0.65rem;
  text-align: center;
}

.day {
  position: relative;
  display: flex;
  flex-direction: column;
  align-items: stretch;
  gap: 2px;
  min-height: 0;
  padding: 1px 0 4px;
  border-radius: 0;
  cursor: pointer;
  user-select: none;
  -webkit-touch-callout: none;
}

.day.holiday { background: var(--holiday); print-color-adjust: exact; }
.day:hover { background: var(--hover); }
.day:focus-visible { z-index: 1; }

.date {
  align-self: center;
  min-width: 1.15rem;
  border-radius: 1rem;
  font-size: 0.72rem;
  line-height: 1.05rem;
  text-align: center;
  font-variant-numeric: tabular-nums;
}

.day[aria-current] .date {
  background: var(--foreground);
  color: var(--background);
  font-weight: 700;
}

.day .mark { position: absolute; }
.day .new-handover { top: 6px; left: -3.5px; }
.day .apart { top: 0; right: 1px; }

.holiday-notes {
  margin: 0.4rem 0 0;
  padding: 0;
  list-style: none;
  color: var(--muted-foreground);
  font-size: 0.72rem;
}

.holiday-notes b { color: var(--holiday-ink); font-weight: 600; }

.large .weekdays { padding-bottom: 0.3rem; font-size: 0.75rem; text-align: left; text-indent: 0.4rem; }
.large .day { justify-content: start; min-height: 5.6rem; border-top: 1px solid var(--border); }
.large .date { align-self: start; min-width: 1.4rem; margin: 0.1rem 0.3rem; font-size: 0.85rem; line-height: 1.4rem; }
.large .mark { top: 0.7rem; }
.large .apart { right: 0.5rem; }

.large .ribbon {
  --dot-at: calc(100% - 0.5rem) 50%;
  height: 1.1rem;
  padding-left: 0.45rem;
  overflow: hidden;
  font-size: 0.72rem;
  font-weight: 600;
  line-height: 1.1rem;
  text-overflow: ellipsis;
  white-space: nowrap;
}

/* Words can't be read on the stripes. */
.destination { padding: 0 0.25rem; border-radius: 0.3rem; background: var(--paper); color: var(--foreground); }

.notes { display: grid; padding: 0 0.4rem; color: var(--muted-foreground); font-size: 0.72rem; line-height: 1.3; }
.notes b { color: var(--holiday-ink); font-weight: 600; }
.notes .new-pattern { color: var(--foreground); }
.collector { display: flex; align-items: center; gap: 0.2em; }
.collector :global(svg) { flex: none; width: 1.1em; height: 1.1em; }

@media (max-width: 44rem) {
  .notes { padding: 0 0.1rem; font-size: 0.6rem; }
  .large .ribbon.proposed { padding-left: 0.1rem; font-size: 0.6rem; }
  .destination { padding: 0 0.1rem; }
}

@media (forced-colors: active) {
  /* Only a holiday has a box, and today keeps its ring without filling the whole day. */
  .day, .day:hover, .day.holiday { border: 0; background: Canvas; color: CanvasText; forced-color-adjust: none; }
  .day.holiday { box-shadow: inset 0 0 0 2px LinkText; }
  .day:focus-visible { outline-color: Highlight; }
  .day[aria-current] .date { background: CanvasText; color: Canvas; }
  .large .day { border-top: 1px solid CanvasText; }
  .destination { background: Canvas; color: CanvasText; }
  .notes, .notes b, .notes .new-pattern { color: CanvasText; }
}
