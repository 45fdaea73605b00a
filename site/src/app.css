.page { max-width: 80rem; margin: auto; padding: 0 1.25rem 2rem; }
.lost-save { margin-bottom: 1rem; }

main {
  display: grid;
  grid-template: "stage panel" auto "notebook panel" 1fr / minmax(0, 3fr) minmax(23rem, 2fr);
  gap: 1rem 1.25rem;
  align-items: start;
}

@media (max-width: 56rem) {
  .page { padding-inline: 0.6rem; }
  main { grid-template: "stage" "panel" "notebook" / minmax(0, 1fr); gap: 0.6rem; }
}

/* On a wide screen, a haircut has to fit under the masthead. This sheet shares out the screen, and
   each part fits itself. screens/masthead.css gives --masthead-height, screens/parts.css gives
   --caption-height, and app.stet gives the room's size. The picture is sized by its width alone,
   since the pointer's place is worked out from that. */
@media (orientation: landscape) {
  .cutting {
    --least-panel-width: 23rem;
    --column-gap: 1.25rem;

    /* This is less than main's row gap, so no sliver of notebook shows under a full-height stage. */
    --bottom-margin: 0.4rem;

    /* The stage and the panel each get this much. */
    --height-left: calc(100svh - var(--masthead-height) - var(--bottom-margin));
    --stage-width: min(
      (100% - var(--column-gap)) * 3 / 5,
      (var(--height-left) - var(--caption-height)) * var(--room-width) / var(--room-height)
    );
  }

  .cutting main {
    grid-template:
      "stage panel" auto "notebook panel" 1fr
      / minmax(0, var(--stage-width)) minmax(var(--least-panel-width), 1fr);
    column-gap: var(--column-gap);
  }
}

/* A cramped screen. CSS can't name a query, so masthead.css, parts.css and cutting.css repeat this
   one, and screens/cutting_layout.tests checks that all four change together. */
@media (orientation: landscape) and (max-width: 56rem), (orientation: landscape) and (max-height: 36rem) {
  .cutting { --least-panel-width: 13rem; --column-gap: 0.6rem; }
}
