.follow { padding: 1rem 1.25rem; }
.trail li { display: grid; grid-template-columns: 7rem 1fr; }
.figures { display: grid; grid-template-columns: repeat(3, 1fr); gap: 0.4rem; margin: 0; padding: 0; list-style: none; }

.figures li {
  padding: 0.6rem 0.4rem;
  border-radius: 12px;
  background: var(--raised);
  color: var(--dim);
  font-size: 0.8rem;
  text-align: center;
}

.figures b { display: block; color: var(--brass); font: 2rem var(--font-heading); }
.goodbye { display: flex; gap: 0.7rem; align-items: center; }
