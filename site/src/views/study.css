.study { display: flex; flex-direction: column; gap: 0.3rem }

header { display: flex; flex-wrap: wrap; justify-content: space-between; align-items: baseline; gap: 0 1rem }

.reckoning { padding: 0.1rem 0.7rem; border-radius: 1rem; background: var(--raised); font-size: 0.85rem }
.itinerary { min-height: 2lh }
q { color: #ffb0b3; font-style: italic }

.verdict { color: var(--dim); font-weight: 600; min-height: 2lh; align-content: center; line-height: 1.25 }
.verdict.explained { color: var(--green) }
.verdict.clash { color: var(--red) }
