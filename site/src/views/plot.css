.plot { position: relative; flex: 1; min-height: 16rem }

canvas { position: absolute; inset: 0; width: 100%; height: 100%; touch-action: pan-y pinch-zoom; user-select: none }
canvas.grabbable { cursor: ew-resize }

.legend { display: flex; flex-wrap: wrap; gap: 0 1rem; color: var(--dim); font-size: 0.8rem }
.legend span::before { content: ""; display: inline-block; width: 1.2rem; margin-right: 0.35rem; vertical-align: middle }
.earliest::before { border-top: 3px solid var(--courier) }
.latest::before { border-top: 3px dashed var(--courier) }
.allowed::before { height: 0.7rem; background: #9aa6c330 }
.legend .start::before { width: 0.6rem; height: 0.5rem; background: var(--amber); clip-path: polygon(50% 0, 100% 100%, 0 100%) }

@media (width < 66rem) {
  .plot { min-height: 21rem }
}
