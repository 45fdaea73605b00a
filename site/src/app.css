.page { max-width: 80rem; margin: auto; padding: 0 1.25rem 2rem; }
.lost-save { margin-bottom: 1rem; }

main {
  display: grid;
  grid-template: "stage panel" auto "notebook panel" 1fr / minmax(0, 3fr) minmax(23rem, 2fr);
  gap: 1rem 1.25rem;
  align-items: start;
}

@media (max-width: 56rem) {
  .page { padding-inline: 0.6rem; }
  main { grid-template: "stage" "panel" "notebook" / minmax(0, 1fr); gap: 0.6rem; }
}

/* On a wide screen, a haircut has to fit under the masthead. The picture is sized by its width
   alone, since the pointer's place is worked out from that. */
@media (orientation: landscape) {
  .cutting {
    --masthead-height: 4.6rem;
    --caption-height: 5.8rem;
    --least-panel-width: 23rem;
    --column-gap: 1.25rem;
    --height-left: calc(100svh - var(--masthead-height) - 0.4rem);
    --stage-width: min(
      (100% - var(--column-gap)) * 3 / 5,
      (var(--height-left) - var(--caption-height)) * var(--room-width) / var(--room-height)
    );
  }

  .cutting main {
    grid-template:
      "stage panel" auto "notebook panel" 1fr
      / minmax(0, var(--stage-width)) minmax(var(--least-panel-width), 1fr);
    column-gap: var(--column-gap);
  }

  .cutting :global(.panel) { display: flex; flex-direction: column; max-height: var(--height-left); }
}

@media (orientation: landscape) and (max-width: 56rem), (orientation: landscape) and (max-height: 36rem) {
  .cutting { --masthead-height: 3rem; --caption-height: 5.3rem; --least-panel-width: 13rem; --column-gap: 0.6rem; }
  .cutting > :global(header) { flex-wrap: nowrap; column-gap: 1rem; height: var(--masthead-height); padding-block: 0; }
  .cutting :global(.calendar) { order: 0; width: min(20rem, 35%); }
  .cutting :global(:is(h1, .panel h2)) { font-size: 1.15rem; }
  .cutting :global(:is(.caption, .talk)) { font-size: 1rem; line-height: 1.2; }
  .cutting :global(.caption) { min-height: var(--caption-height); padding: 0.2rem 0.6rem; }
  .cutting :global(.panel) { gap: 0.5rem; padding: 0.6rem 0.7rem; }
}
