header { display: flex; flex-wrap: wrap; gap: 0.4rem 1.5rem; align-items: center; padding: 0.9rem 0.25rem; }
h1 { flex: 1; font: italic clamp(1.2rem, 4vw, 1.8rem) var(--font-heading); }
.tools { display: flex; }
.calendar { display: grid; gap: 0.35rem; width: 20rem; }
.weeks { display: flex; gap: 2px; }
.weeks i { flex: 1; height: 0.45rem; border-radius: 2px; background: var(--suit, var(--seam)); }
.weeks i:nth-child(4n):not(:last-child) { margin-right: 5px; }
.weeks .now { outline: 1px solid var(--cream); }

@media (max-width: 56rem) {
  header { column-gap: 0; padding-top: 0.4rem; }
  .calendar { order: 1; width: 100%; }
}

/* What a haircut leaves for the masthead on a wide screen: a touch screen's 2.75rem buttons and the
   header's padding, rounded up. */
:root { --masthead-height: 4.6rem; }

/* A cramped screen, as in app.css. */
@media (orientation: landscape) and (max-width: 56rem), (orientation: landscape) and (max-height: 36rem) {
  :root { --masthead-height: 3rem; }
  header.fitted { flex-wrap: nowrap; column-gap: 1rem; height: var(--masthead-height); padding-block: 0; }
  .fitted h1 { font-size: 1.15rem; }
  .fitted .calendar { order: 0; width: min(20rem, 35%); }
}
