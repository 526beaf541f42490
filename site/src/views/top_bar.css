header { display: flex; flex-wrap: wrap; align-items: center; gap: 0.25rem 1rem; padding-block: 0.7rem }

h1 { display: flex; align-items: center; gap: 0.3rem; margin: 0 auto 0 0; font-size: 1.6rem }
h1 img { width: 2rem; height: 2rem }

.series { display: flex; flex-wrap: wrap; gap: 0.25rem 0.5rem }
.segmented { background: var(--panel) }
.segmented [aria-pressed="true"] { background: var(--line); color: var(--ink) }

.cluster { display: flex; align-items: center; white-space: nowrap }
.tools { margin-left: auto; gap: 0.15rem }

@media (width < 44rem) {
  header { padding-block: 0.5rem 0.2rem; column-gap: 0 }
  h1 { font-size: 1.35rem }
  .series, .segmented { width: 100% }
  .segmented button { flex: 1; padding-inline: 0.3rem }
}
