.letters { gap: 0.35rem }
.letters :global(li) { gap: 0; padding: 0.15rem 0.6rem 0.15rem 0; border: 1px solid var(--border); border-radius: 9px; background: var(--paper) }
.letter { display: block; min-width: 1.3rem; font-size: 1.5rem; line-height: 1.4; text-align: center }

.signs { display: flex; flex-wrap: wrap; gap: 0.2rem 2rem; margin: 0 }
.signs div { display: flex; align-items: baseline; gap: 0.6rem }
.signs dd { margin: 0; font-size: 1.4rem; word-spacing: 0.2em }
