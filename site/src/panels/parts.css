.trust { display: inline-grid; gap: 0.2rem; justify-items: end; font-size: 0.8rem; }
.trust-silent { color: var(--bad); }
.trust-guarded { color: var(--brass); }
.trust-open { color: var(--dim); }
.trust-chatty { color: var(--good); }
.pips { display: flex; gap: 2px; }
.pips i { width: 0.5rem; height: 0.3rem; border-radius: 2px; background: var(--seam); }
.pips .lit { background: currentColor; }
