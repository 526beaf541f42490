.page { background: none; max-width: 110rem; margin: 0 auto; padding: 0 1rem 1rem }

/* The map is as large as leaves room for the keypad under it. */
main {
  --map-side: clamp(22rem, 100dvh - 14.5rem, min(40vw, 46rem));
  display: grid;
  grid-template: "reports town desk" / minmax(15rem, 1fr) var(--map-side) minmax(0, 1.9fr);
  gap: 0.75rem;
}

.town { grid-area: town; display: grid; gap: 0.75rem; grid-template-rows: auto 1fr }
.desk { grid-area: desk; display: grid; gap: 0.75rem; grid-template: 1fr auto / minmax(0, 1fr) }

@media (width < 66rem) {
  main { grid-template: "reports reports" "town desk" / minmax(0, 1fr) minmax(0, 1fr) }
}

@media (width < 44rem) {
  .page { padding-inline: 0.5rem }
  main { grid-template: "town" "reports" "desk" / minmax(0, 1fr); gap: 0.5rem }
  .town, .desk { gap: 0.5rem }
}
