section { outline: none; scroll-margin: 1rem }
section.panel h2 { font-size: clamp(1.4rem, 4vw, 1.9rem); font-weight: 400; overflow-wrap: anywhere }
bdi { color: var(--ink); font-weight: 700 }
.pickers { display: grid; grid-template-columns: repeat(2, minmax(0, 1fr)); gap: 0.75rem }

/* There is room for two lines, so that the buttons below stay put from one step to the next. */
.narration {
  display: grid;
  place-items: center;
  min-height: 4.2rem;
  padding: 0.4rem 1rem;
  border-radius: 10px;
  background: var(--muted);
  font-size: 1.2rem;
  line-height: 1.35;
  text-align: center;
  overflow-wrap: anywhere;
}

.narration.decided { background: var(--gold-wash) }

@media (max-width: 40rem) {
  .narration { min-height: 5.4rem; font-size: 1.05rem }
}
