@import "stet/look";

@palette { color: #c2610c; gray: warm; buttons: ink }

:root {
  --font-heading: "Iowan Old Style", "Palatino Linotype", Palatino, Georgia, "Liberation Serif", serif;
  --font-code: ui-monospace, "SF Mono", Menlo, Consolas, "Liberation Mono", monospace;
  --paper: light-dark(#fdf8ef, #211b15);
  --fruit: light-dark(#efa848, #c4863a);
  --leaf: light-dark(#4d7c33, #8fbf6c);
  --failed: light-dark(#b9261c, #ff8b7e);
  --failed-wash: light-dark(#fdeae6, #43201c);
  --related: light-dark(#7d4a9e, #c9a2e6);
  --related-wash: light-dark(#f4ecfa, #33253f);
}

h1 { font-size: 2rem; }
h2 { font-family: var(--font-heading); font-size: 1.4rem; }
.brand { font-family: var(--font-heading); font-size: 1.25rem; }

.lot-tag {
  padding: 0.1em 0.5em;
  border: 1px solid var(--border);
  border-radius: 0.25em 0.8em 0.8em 0.25em;
  background: var(--paper);
  color: var(--foreground);
  font: 600 0.85rem var(--font-code);
  text-decoration: none;
  white-space: nowrap;
  print-color-adjust: exact;
}
.lot-tag[data-standing="related"] { border: 1px dashed var(--related); background: var(--related-wash); }
.lot-tag[data-standing="direct"] { border-color: var(--failed); background: var(--failed-wash); }
.lot-tag[data-standing="failed"] { background: var(--failed); color: var(--background); }
.lot-tag:hover { text-decoration: underline; }

.list > li { align-items: center; }
.list > li > div { flex: 1; }

/* The look would cut these lines short, and they say why a lot is held. */
.list > li small { white-space: normal; }

/* With a decimal comma a weight can't wrap, so a long one needs a wider column. */
.decimal-comma .stats { display: flex; flex-wrap: wrap; }
.decimal-comma .stats > div { flex: 1 1 8rem; min-width: min-content; }

.share { flex: none; width: 4.5rem; height: 0.5rem; border-radius: 1rem; background: var(--border); overflow: hidden; }
.share i { display: block; min-width: 3px; height: 100%; background: var(--fruit); }

.tags { display: inline-flex; flex-wrap: wrap; align-items: center; gap: 0.3rem; }

.entry { display: grid; gap: 1.25rem; max-width: 46rem; margin-inline: auto; width: 100%; }
.entry > footer { justify-content: start; }

.fields { display: flex; flex-wrap: wrap; align-items: end; gap: 0.5rem 0.75rem; }
.fields > label { flex: 1 1 7.5rem; gap: 0; min-width: 0; }
.fields > label > :is(input, select) { margin-top: 0.35rem; }
.fields > .grow { flex: 3 1 14rem; }

.panel {
  display: grid;
  gap: 0.75rem;
  padding: 0.75rem 1rem 1rem;
  border: 1px solid var(--border);
  border-radius: 12px;
  background: var(--paper);
}
.panel > legend { margin: 0; padding: 0 0.4rem; font: 700 1.15rem var(--font-heading); }
.panel > .link { justify-self: start; }
.hold-warning { display: grid; gap: 0.5rem; }

.list > li > .amount { flex: none; text-align: end; }

.recall-alert {
  display: flex;
  flex-wrap: wrap;
  align-items: center;
  gap: 0.5rem 0.75rem;
  margin-bottom: 1.25rem;
  padding: 0.6rem 1rem;
  border-radius: 12px;
  background: var(--failed-wash);
}
.recall-alert > svg { color: var(--failed); }
.recall-alert > p { flex: 1 1 16rem; max-width: none; margin: 0; }

@media print {
  .actions, .button, .recalled button, .list button, .record-menu, .chart button { display: none; }

  /* However it's zoomed on the screen, the whole chart is printed. */
  .chart .zoomable-picture { scale: none !important; translate: none !important; transition: none !important; }
  .list > li { break-inside: avoid; }
  h2 { break-after: avoid; }
}

.sample-notice {
  max-width: none;
  margin: -0.5rem 0 0.75rem;
  color: var(--muted-foreground);
  font-size: 0.85rem;
}

.empty { gap: 1rem; }
