.client {
  --portrait: 3rem;
  display: flex;
  gap: 0.8rem;
  align-items: center;
  width: 100%;
  padding: 0.55rem 0.9rem 0.55rem 0.6rem;
  border: 1px solid transparent;
  border-radius: 14px;
  background: var(--raised);
  text-align: start;
}

.client:enabled:hover { border-color: var(--brass); }
.client:disabled { border-color: var(--seam); background: none; opacity: 0.65; }
.about { display: grid; flex: 1; }
small { color: var(--dim); }
.news { color: var(--brass); }
.errands { color: var(--good); }
