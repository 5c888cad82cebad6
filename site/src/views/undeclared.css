.flags, ul { display: grid; gap: 0.5rem }
.flags { padding-top: 0.85rem; border-top: 1px solid var(--border) }
ul { margin: 0; padding: 0 }
li { --gap: 0.4rem; margin: 0 }
.uses { margin-inline-end: 0.5rem }

.character {
  min-width: 2.4rem;
  padding-inline: 0.4rem;
  border: 2px dashed var(--gold);
  border-radius: 9px;
  background: var(--gold-wash);
  font-size: 1.4rem;
  text-align: center;
}
