.timeline { display: flex; flex-wrap: wrap; gap: 0.25rem; margin: 0; padding: 0; list-style: none }
.timeline li { display: flex; flex: 1 1 auto; min-width: 6.2rem; margin: 0 }

/* With affixes there can be seven, which should still fit on one line. */
.timeline:has(> :nth-child(7)) li { min-width: 5.4rem }

.chapter {
  display: flex;
  flex: 1;
  flex-direction: column;
  align-items: center;
  gap: 0;
  padding: 0.3rem 0.4rem;
  border-radius: 8px 8px 0 0;
  box-shadow: inset 0 -2px var(--border);
  font-size: 0.85rem;
}

.chapter[aria-current="step"] { box-shadow: inset 0 -3px var(--primary); color: var(--primary-text); font-weight: 700 }
.beads { display: flex; flex-wrap: wrap; align-items: center; justify-content: center; gap: 4px; min-height: 1.1rem }
.bead { width: 8px; height: 8px; border: 1px solid var(--muted-foreground); border-radius: 50% }
.bead.reached { border-color: var(--primary); background: var(--primary) }
.bead.decides { width: 9px; height: 9px; margin-inline: 2px; border: 0; border-radius: 1px; background: var(--gold); rotate: 45deg }
.steps { --gap: 0.4rem }
.play { min-width: 10.5rem }
