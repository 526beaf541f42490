/* The list takes its height from the map's column, and scrolls. */
.reports { grid-area: reports; contain: size; display: flex; flex-direction: column; padding: 0.75rem 0 0 }

header { display: flex; justify-content: space-between; align-items: baseline; padding: 0 1rem }
header p { font-size: 0.85rem }

ul {
  display: grid;
  gap: 0.3rem;
  margin: 0;
  padding: 0.5rem;
  list-style: none;
  overflow: auto;
  scrollbar-width: thin;
}
li { margin: 0 }

.report {
  display: grid;
  grid-template-columns: 1fr auto auto;
  align-items: center;
  gap: 0.15rem 0.5rem;
  width: 100%;
  padding: 0.4rem 0.6rem 0.5rem;
  border: 1px solid #0000;
  border-radius: 10px;
  background: #ffffff07;
  text-align: start;
}
.report:hover { background: var(--raised) }
.report[aria-pressed="true"] { background: var(--raised); border-color: var(--courier) }
.report strong { color: var(--courier) }

.report.aside { display: flex; justify-content: start; padding-block: 0.15rem; font-size: 0.8rem }
.aside strong { color: var(--dim); font-weight: 400 }
.aside .mark :global(svg) { width: 1em; height: 1em }

.times { grid-column: span 2; text-align: end; white-space: nowrap; font-variant-numeric: tabular-nums }
.route { grid-column: span 2; display: flex; align-items: center; gap: 3px; font-size: 0.85rem }
.stop { width: 1.3rem; border-radius: 5px; background: var(--night); text-align: center; font-weight: 700 }
.stop.here { background: var(--ink); color: var(--night) }
.stop.complaint { box-shadow: 0 3px var(--red) }

.mark { display: flex; font-size: 1.1rem }
.open { color: #5d6a8c }
.telling { color: var(--amber) }
.explained { color: var(--green) }
.clash { color: var(--red) }

@media (width < 66rem) {
  .reports { contain: inline-size }
  ul { grid-auto-flow: column; grid-auto-columns: max-content }

  /* In the strip it's the width that shrinks, and it keeps a whole report's height for a finger. */
  .report.aside { height: 100%; min-height: 3.69rem; min-width: 2.5rem; padding-inline: 0.15rem; justify-content: center; gap: 0.1rem }
  .aside .mark { font-size: 0.9rem }

  /* A name alone leaves the mark's room, so that the strip stays still as marks come and go. */
  .aside strong:only-child { margin-inline: 0.5rem }
}
