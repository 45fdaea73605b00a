.notebook { grid-area: notebook; display: grid; gap: 0.8rem; }

.cards {
  display: grid;
  grid-template-columns: repeat(auto-fill, minmax(min(18rem, 100%), 1fr));
  gap: 0.6rem;
  margin: 0;
  padding: 0;
}

li { --pile-gap: 0.4rem; --portrait: 2rem; padding: 0.8rem; border-radius: 14px; background: var(--deck); }
header { display: flex; gap: 0.6rem; align-items: center; }
header h3 { flex: 1; font-size: 1rem; }
.to-make { margin-block: 1rem 0.6rem; }
small:not(.bad) { color: var(--dim); font-weight: 400; }
.prose { font-size: 1.05rem; line-height: 1.3; }
.told { color: var(--brass); }
.rumor, .wish, .told { font-size: 0.82rem; }
