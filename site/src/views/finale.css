.finale {
  display: grid;
  align-content: space-between;
  gap: 0.4rem;
  min-height: 8.6rem;
  box-shadow: inset 0 0 0 1px var(--green), 0 0 2rem #3ddc9722;
}

header { display: flex; flex-wrap: wrap; justify-content: space-between; align-items: baseline; gap: 0 1rem }
h2 { color: var(--green) }
p { font-size: 0.85rem; font-variant-numeric: tabular-nums }
input { width: 100%; max-width: none }
