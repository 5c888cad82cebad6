.trial { display: grid; gap: 0.5rem; padding: 0.7rem 0.85rem; border-radius: 10px; background: var(--gold-wash) }
.trial .row { --gap: 0.3rem }
ul { display: flex; flex-wrap: wrap; gap: 0.3rem; margin: 0; padding: 0; list-style: none }
li { margin: 0; padding: 0.05rem 0.6rem; border-radius: 1rem; background: var(--sheet); font-size: 0.82rem }

.versions { display: grid; grid-template-columns: repeat(auto-fit, minmax(15rem, 1fr)); gap: 0.4rem 0.75rem }

.version {
  display: flex;
  flex-wrap: wrap;
  align-items: baseline;
  gap: 0 0.5rem;
  padding: 0.35rem 0.75rem;
  border: 1px dashed var(--input);
  border-radius: 10px;
  color: var(--muted-foreground);
  overflow-wrap: anywhere;
}

.version .word { font-size: 1rem }
.version[aria-pressed="true"] { border: 1px solid var(--gold); background: var(--gold-wash); color: var(--foreground) }
