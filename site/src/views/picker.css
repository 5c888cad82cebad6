.picker { display: grid; grid-template-columns: minmax(0, 1fr); gap: 0.2rem }
.about { display: flex; align-items: baseline; gap: 0.5rem; white-space: nowrap }
label { color: var(--ink); font-weight: 600; flex: none }
.meaning { overflow: hidden; text-overflow: ellipsis; font-style: italic }
.field { width: 100%; color: var(--ink); font-size: 1.25rem }

/* A long word wraps at the width of the screen, but is never squeezed by its meaning. */
.suggestion { flex: none; max-width: calc(100vw - 4rem); white-space: normal; overflow-wrap: anywhere }
