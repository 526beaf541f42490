.map { position: relative; aspect-ratio: 1; border-radius: 14px; overflow: hidden }

canvas { position: absolute; inset: 0; width: 100%; height: 100% }

button {
  position: absolute;
  width: 14%;
  height: 14%;
  translate: -50% -50%;
  border-radius: 50%;
  background: none;
  cursor: pointer;
}

@media (hover: hover) {
  button:hover { background: #ffffff14 }
}

/* The focus ring goes round the junction's letter, and not through it. */
button:focus-visible { width: 18%; height: 18% }
