.beams { display: grid; gap: 3px; }
.beams span { display: flex; height: 0.8rem; border-radius: 4px; background: var(--border); overflow: hidden; }
.beams i { transition: width 200ms; }
.went-in { background: var(--foreground); }
.came-out { background: var(--fruit); }
.wasted { background: repeating-linear-gradient(135deg, var(--muted-foreground) 0 2px, transparent 2px 4px); }
.verdict { min-height: 2rem; }
