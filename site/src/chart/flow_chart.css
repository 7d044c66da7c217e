.chart {
  margin: 1.25rem 0 0;
  border: 1px solid var(--border);
  border-radius: 12px;
  background: var(--paper);
  overflow: hidden;
  break-inside: avoid;
}

/* The padding keeps the cards clear of the zoom buttons. */
.picture {
  display: block;
  max-width: 100%;
  height: auto;
  max-height: 85vh;
  margin: 0 auto;
  padding: 0.5rem 0 2.25rem;
}

.tone-clear { --line: var(--fruit); --wash: var(--card); }
.tone-related { --line: var(--related); --wash: var(--related-wash); }
.tone-direct { --line: var(--failed); --wash: var(--failed-wash); }
.tone-failed { --line: var(--failed); --wash: var(--failed); --words: var(--background); }
.buyer { --line: var(--foreground); --wash: var(--foreground); --words: var(--background); }

.ribbon { fill: none; stroke: var(--line); stroke-opacity: 0.6; }
.ribbon, g { transition: opacity 150ms; }
.faded { opacity: 0.16; }

.node { text-decoration: none; }
.node rect { fill: var(--wash); stroke: var(--line); stroke-width: 1.25; }
.node.tone-related rect { stroke-dasharray: 5 3; }
a.node:hover rect { stroke-width: 2.5; }
a.node[aria-current] rect { stroke: var(--foreground); stroke-width: 3.5; stroke-dasharray: none; }

text { fill: var(--words, var(--foreground)); font-size: 12px; }
.code { font: 700 14px var(--font-code); }
.name { font-size: 13px; font-weight: 700; }
.figure { opacity: 0.8; }
.leaf { fill: var(--words, var(--leaf)); }

figcaption {
  display: flex;
  flex-wrap: wrap;
  gap: 0.25rem 1.25rem;
  margin: 0;
  padding: 0.6rem 1rem;
  border-top: 1px solid var(--border);
  color: var(--muted-foreground);
  font-size: 0.8rem;
}
figcaption span { display: flex; align-items: center; gap: 0.4rem; }
.swatch { width: 1.1rem; height: 0.75rem; border: 1px solid var(--line); border-radius: 3px; background: var(--wash); print-color-adjust: exact; }
.swatch.tone-related { border-style: dashed; }

/* A phone shrinks the picture, whichever way it's held, and needs room to zoom in on it. */
@media screen and (max-width: 40rem), screen and (max-height: 30rem) {
  .picture { min-height: 15rem; }
}
