.help { width: min(40rem, 100vw - 1rem); max-width: none }

.cycle { display: grid; grid-template-columns: 6.5rem repeat(6, 1fr); align-items: center; gap: 3px }
.cycle b { border-radius: 4px; background: var(--red); color: var(--night); text-align: center }
.cycle b.green { background: none; box-shadow: inset 0 -4px var(--green); color: var(--green) }

strong { color: var(--amber) }
