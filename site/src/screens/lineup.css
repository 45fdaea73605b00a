.lineup {
  display: grid;
  grid-template-columns: repeat(auto-fit, minmax(6rem, 1fr));
  gap: 0.4rem;
  margin: 0;
  padding: 0;
}

li {
  display: grid;
  grid-template-rows: auto auto 1fr auto;
  justify-items: center;
  padding: 0.5rem 0.2rem;
  border: 1px dashed var(--seam);
  border-radius: 12px;
  text-align: center;
  filter: grayscale(1);
  opacity: 0.7;
  transition: 0.25s;
}

.suspect { border-color: transparent; background: var(--raised); filter: none; opacity: 1; }
.knows { color: var(--dim); font-size: 0.7rem; }
.finding { color: var(--cream); }
.forecast { color: var(--good); font-weight: 600; }
.among-1 { color: var(--bad); }
.among-2 { color: var(--brass); }
