.trust { display: inline-grid; gap: 0.2rem; justify-items: end; font-size: 0.8rem; }
.trust-silent { color: var(--bad); }
.trust-guarded { color: var(--brass); }
.trust-open { color: var(--dim); }
.trust-chatty { color: var(--good); }
.pips { display: flex; gap: 2px; }
.pips i { width: 0.5rem; height: 0.3rem; border-radius: 2px; background: var(--seam); }
.pips .lit { background: currentColor; }

.stage, .panel { border-radius: 18px; background: var(--deck); }
.stage { grid-area: stage; overflow: hidden; }
.panel { grid-area: panel; display: grid; gap: 1rem; padding: clamp(0.9rem, 2vw, 1.25rem); outline: none; }

.caption {
  display: grid;
  place-items: center;
  min-height: 4.3rem;
  padding: 0.5rem 1.25rem;
  background: var(--cream);
  color: #2b2430;
  text-align: center;
}

.caption span { animation: appear 0.5s; }
.aside { font-style: italic; }

@media (max-width: 30rem) {
  .caption { min-height: 5.3rem; font-size: 1rem; }
}

/* What a haircut leaves for its caption on a wide screen: three lines of style.css's .prose and the
   caption's padding, rounded up. */
:root { --caption-height: 5.8rem; }

/* app.css works out --height-left. */
@media (orientation: landscape) {
  .panel.fitted { display: flex; flex-direction: column; max-height: var(--height-left); }
}

/* A cramped screen, as in app.css. There the caption has room for four smaller lines. */
@media (orientation: landscape) and (max-width: 56rem), (orientation: landscape) and (max-height: 36rem) {
  :root { --caption-height: 5.3rem; }
  .caption.fitted { min-height: var(--caption-height); padding: 0.2rem 0.6rem; font-size: 1rem; line-height: 1.2; }
  .panel.fitted { gap: 0.5rem; padding: 0.6rem 0.7rem; }
  .fitted h2 { font-size: 1.15rem; }
}
