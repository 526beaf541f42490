header { display: flex; align-items: baseline; gap: 0.6rem; margin-bottom: 0.4rem }
header h2 { white-space: nowrap }

/* The message lies over the prompt and takes no room, or the press that ends it would move the keys. */
.prompt { flex: 1; position: relative; font-size: 0.8rem }
.crossing .dim { visibility: hidden }
.crossing [role="status"] {
  position: absolute;
  top: 50%;
  translate: 0 -50%;
  padding: 0.15rem 0.5rem;
  border-radius: 6px;
  background: var(--red);
  color: var(--night);
  font-weight: 700;
  line-height: 1.15;
}

.beats { display: grid; grid-template-columns: repeat(6, 1fr); gap: 0.4rem }
.beat { display: grid; gap: 2px }
.beat button { min-width: 0; min-height: 0; padding: 0; border: 0; background: var(--raised) }
.beat button:hover:enabled { background-color: var(--line) }

.beat .fill { height: 2.6rem; border-radius: 10px 10px 3px 3px; font-size: 1.35rem; font-weight: 700 }
.beat .fill[aria-pressed="true"]:enabled { background: var(--amber); color: var(--night) }
.beat .cross { height: 1.7rem; border-radius: 3px 3px 10px 10px; color: var(--dim) }

.crossed .fill {
  color: var(--dim);
  background: linear-gradient(to top left, #0000 48%, var(--red) 49% 51%, #0000 52%) var(--night);
}
.crossed .cross { color: var(--red); background: var(--night) }

@media (pointer: coarse) {
  .beat .cross { height: 2.2rem }
}
