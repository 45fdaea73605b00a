.page { max-width: 80rem; margin: auto; padding: 0 1.25rem 2rem; }

main {
  display: grid;
  grid-template: "stage panel" auto "notebook panel" 1fr / minmax(0, 3fr) minmax(23rem, 2fr);
  gap: 1rem 1.25rem;
  align-items: start;
}

.stage { grid-area: stage; overflow: hidden; border-radius: 18px; background: var(--deck); }

.panel {
  grid-area: panel;
  display: grid;
  gap: 1rem;
  padding: 1.25rem;
  border-radius: 18px;
  background: var(--deck);
}

@media (max-width: 56rem) {
  .page { padding-inline: 0.6rem; }
  main { grid-template: "stage" "panel" "notebook" / minmax(0, 1fr); gap: 0.6rem; }
  .panel { padding: 1rem; }
}
