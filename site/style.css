@import "stet/look";

/* The page's own color is neither parent's. */
@palette { color: #5b4b8a; gray: warm }

:root {
  --font-heading: "Iowan Old Style", "Palatino Linotype", Georgia, serif;
  --desk: light-dark(#f7f3ec, #171514);
  --paper: light-dark(#fffefb, #221f1d);
  --hover: light-dark(#e9e4da, #3a3531);
  --holiday: light-dark(#ece5fa, #39304f);
  --holiday-ink: light-dark(#5b4b8a, #c9bbf2);

  /* The two homes differ in lightness as well as hue, for color-blind readers and gray printers. */
  --home-a: light-dark(#1f7a80, #23838a);
  --home-b: #f0b254;
}

html, body { background: var(--desk); overflow-wrap: anywhere; }
h2, h3 { font-family: var(--font-heading); }
h2 { font-size: 1.25rem; }

/* The look would cut a row's second line short. */
.list small { white-space: normal; }

.home-a { --home: var(--home-a); --other-home: var(--home-b); --on-home: #fff; }
.home-b { --home: var(--home-b); --other-home: var(--home-a); --on-home: #33220a; }

.paper {
  padding: 1rem 1.1rem;
  border: 1px solid var(--border);
  border-radius: 0.9rem;
  background: var(--paper);
}

.pile { display: grid; grid-template-columns: minmax(0, 1fr); align-content: start; gap: 0.75rem; }
.pile > h2 { margin: 0; }

.pair { display: grid; grid-template-columns: repeat(auto-fit, minmax(11rem, 1fr)); gap: 0.75rem; }

.caption {
  margin: 0 0 0.2rem;
  color: var(--muted-foreground);
  font: 600 0.68rem/1.4 var(--font-sans);
  letter-spacing: 0.06em;
  text-transform: uppercase;
}

/* A question may list nights, one run to a line. A long list scrolls, and leaves the buttons. */
dialog.confirm[open] { display: flex; flex-direction: column; }
dialog.confirm p { margin-bottom: 0; overflow-y: auto; white-space: pre-line; }

/* On the right, a toast would cover the proposal's buttons. */
.toasts { --toasts-inset: auto auto 1rem 1rem; }

.dot {
  display: inline-block;
  flex: none;
  width: 0.7em;
  height: 0.7em;
  margin-right: 0.4em;
  border-radius: 50%;
  background: var(--home);
  print-color-adjust: exact;
}

/* A ribbon is one child's night. Those of one stay join up, and are rounded at its ends. */
.ribbon {
  display: block;
  height: 7px;
  background: var(--home);
  color: var(--on-home);
  print-color-adjust: exact;
}

.ribbon.starts { margin-left: 1.5px; border-start-start-radius: 1rem; border-end-start-radius: 1rem; }
.ribbon.ends { margin-right: 1.5px; border-start-end-radius: 1rem; border-end-end-radius: 1rem; }

.ribbon.swapped {
  background-image: radial-gradient(circle at var(--dot-at, 50%), var(--on-home) 1.8px, transparent 2.4px);
}

.ribbon.proposed {
  background-image: repeating-linear-gradient(120deg, var(--other-home) 0 4px, transparent 4px 7px);
}

.mark { display: inline-block; flex: none; width: 7px; height: 7px; print-color-adjust: exact; }
.mark.apart { border: 1.5px solid light-dark(#b23a62, #f291b1); border-radius: 50%; }
.mark.new-handover { background: var(--foreground); rotate: 45deg; scale: 0.85; }

/* A contrast theme takes away backgrounds, so these are drawn in its own colors. One home is solid
   and the other hollow, which holds whatever those colors are. */
@media (forced-colors: active) {
  :is(.dot, .ribbon).home-a { --home: CanvasText; --other-home: Canvas; --on-home: Canvas; }
  :is(.dot, .ribbon).home-b { --home: Canvas; --other-home: CanvasText; --on-home: CanvasText; }

  .dot, .ribbon, .mark { forced-color-adjust: none; }
  .dot { border: 1px solid CanvasText; }
  .ribbon { border-block: 1px solid CanvasText; }
  .ribbon.starts { border-inline-start: 1px solid CanvasText; }
  .ribbon.ends { border-inline-end: 1px solid CanvasText; }

  /* Thin stripes leave it plain which home is underneath. */
  .ribbon.proposed {
    background-image: repeating-linear-gradient(120deg, var(--other-home) 0 2px, transparent 2px 6px);
  }

  .mark.apart { border-color: CanvasText; }
  .mark.new-handover { background: CanvasText; }
}

@media print {
  html, body { background: none; }
  .screen-only:not(:has(:modal)) { display: none !important; }

  /* The look only covers the page behind a dialog, which would still add sheets to the summary. */
  body:has(:modal) :not(:modal, :modal *, :has(:modal)) { display: none !important; }
}
