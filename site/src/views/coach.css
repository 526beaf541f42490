/* Most hints fit in this height, so the diagram above doesn't jump. */
.coach { display: grid; grid-template-rows: 1fr auto; gap: 0.5rem; min-height: 8.6rem }
.coach p { color: var(--dim); font-size: 0.9rem; line-height: 1.4 }
.coach strong { color: var(--ink) }

.hinting { box-shadow: inset 0 0 0 1px var(--amber) }
.hinting p { color: var(--ink) }
