.page { max-width: 80rem; margin: auto; padding: 0 1.25rem 2rem; }
.lost-save { margin-bottom: 1rem; }

main {
  display: grid;
  grid-template: "stage panel" auto "notebook panel" 1fr / minmax(0, 3fr) minmax(23rem, 2fr);
  gap: 1rem 1.25rem;
  align-items: start;
}

@media (max-width: 56rem) {
  .page { padding-inline: 0.6rem; }
  main { grid-template: "stage" "panel" "notebook" / minmax(0, 1fr); gap: 0.6rem; }
}
