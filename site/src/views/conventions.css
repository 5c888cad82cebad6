.topics { display: grid; grid-template-columns: auto minmax(0, 1fr); align-items: center; gap: 0.45rem 1rem }
.topic { font-weight: 600 }
.segmented { flex-wrap: wrap; justify-self: start; height: auto }
.segmented button[aria-pressed="true"] { background: var(--primary); color: var(--primary-foreground) }
.badge { background: var(--sheet); color: var(--primary-text); font-size: 0.7rem }
.turning { --gap: 0.4rem; min-height: 2.7rem; padding-top: 0.75rem; border-top: 1px solid var(--border); outline: none }
.turning button { border: 1px solid var(--gold); border-radius: 1rem; background: none }

@media (max-width: 40rem) {
  .topics { grid-template-columns: minmax(0, 1fr); gap: 0.2rem }
  .segmented { margin-bottom: 0.5rem }
}
