.page { background: none; max-width: 110rem; margin: 0 auto; padding: 0 1rem 1rem }

/* The map is as large as leaves room for the keypad under it. */
main {
  --map-side: clamp(22rem, 100dvh - 13.4rem, min(42vw, 48rem));
  display: grid;
  grid-template: "reports town desk" / minmax(15rem, 1fr) var(--map-side) minmax(0, 1.9fr);
  gap: 0.75rem;
}

.town { grid-area: town; display: grid; gap: 0.75rem; grid-template-rows: auto 1fr }
.desk { grid-area: desk; display: grid; gap: 0.75rem; grid-template: 1fr auto / minmax(0, 1fr) }

@media (width < 66rem) {
  main { grid-template: "reports reports" "town desk" / minmax(0, 1fr) minmax(0, 1fr) }
  .town { align-self: start }
}

@media (width < 44rem) {
  .page { padding-inline: 0.5rem }

  /* In one column, the keypad goes under the diagram, where its effect can be seen. */
  main { grid-template: "map" "reports" "study" "keypad" / minmax(0, 1fr); gap: 0.5rem }
  .town, .desk { display: contents }
  main :global(.map) { grid-area: map }
  main :global(.study) { grid-area: study }
  main :global(.keypad) { grid-area: keypad }
}
