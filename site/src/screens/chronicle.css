.event { padding-left: 0.8rem; border-left: 3px solid var(--seam); }
.event-talk { color: var(--dim); }
.event-help, .event-loss { font: 1.15rem/1.4 var(--font-heading); }
.event-help { border-color: var(--good); }
.event-loss { border-color: var(--bad); }
.event-amends { border-color: var(--good); }
.event-return { border-color: var(--brass); }

.shifts { display: flex; flex-wrap: wrap; gap: 0.35rem; margin: 0; padding: 0; list-style: none; }
.shifts:empty { display: none; }

.shifts li {
  padding: 0.2rem 0.7rem;
  border-radius: 1rem;
  background: color-mix(in srgb, currentColor 12%, transparent);
  font-size: 0.85rem;
}
