.study { display: flex; flex-direction: column; gap: 0.3rem }

/* The button keeps its corner and its width, and the reckoning goes under it if there's no room. */
header { display: flow-root }
header button { float: inline-end; min-width: 5.2rem; padding-inline: 0.4rem }
header h2, .reckoning { display: inline-block }
header h2 { padding-block-end: 0.2rem; padding-inline-end: 0.5rem }

.reckoning { padding: 0.1rem 0.7rem; border-radius: 1rem; background: var(--raised); font-size: 0.85rem }
.itinerary { min-height: 2lh }
q { color: #ffb0b3; font-style: italic }

.verdict { color: var(--dim); font-weight: 600; min-height: 2lh; align-content: center; line-height: 1.25 }
.verdict.explained { color: var(--green) }
.verdict.clash { color: var(--red) }
