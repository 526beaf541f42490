.page { background: none; max-width: 110rem; margin: 0 auto; padding: 0 1rem 1rem }

/* The map is as large as leaves room for the keypad under it. */
main {
  --map-side: clamp(22rem, 100dvh - 14.5rem, min(40vw, 46rem));
  display: grid;
  grid-template: "reports town study" / minmax(15rem, 1fr) var(--map-side) minmax(0, 1.9fr);
  gap: 0.75rem;
}

.town { grid-area: town; display: grid; gap: 0.75rem; grid-template-rows: auto 1fr }
