.notes { margin-top: -0.6rem; }
.choose { margin-bottom: -0.4rem; }
.offers { display: grid; grid-template-columns: repeat(auto-fill, minmax(8.6rem, 1fr)); gap: 0.4rem; }

.offers button {
  display: grid;
  gap: 0;
  justify-content: start;
  padding: 0.45rem 0.65rem;
  border: 1px solid var(--seam);
  border-radius: 10px;
  background: var(--raised);
  font-weight: 600;
  text-align: start;
}

.offers button:hover, .offers button[aria-pressed="true"] { border-color: var(--brass); color: var(--brass); }
.offers small { color: var(--dim); font-size: 0.75rem; font-weight: 400; }
.sentence { display: grid; gap: 2px; }

.phrase {
  display: flex;
  gap: 0.6rem;
  align-items: center;
  min-height: 2.6rem;
  padding: 0.3rem 0.8rem;
  border-radius: 6px;
  background: var(--raised);
  color: var(--dim);
  text-align: start;
  transition: background 0.25s;
}

.phrase[aria-pressed="true"] { background: var(--cream); color: #2b2430; }
.phrase[aria-pressed="false"] .words { font-style: italic; text-shadow: 0 0 7px currentColor; }
.kind { flex: none; width: 3rem; font-size: 0.68rem; font-weight: 700; letter-spacing: 0.08em; text-transform: uppercase; }
.words { flex: 1; line-height: 1.2; animation: focus-in 0.4s; }

@keyframes focus-in { from { filter: blur(6px); } }
