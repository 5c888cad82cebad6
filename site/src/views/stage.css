.stage {
  --tile: 3.7rem;
  --gutter: 0.3rem;
  display: flex;
  justify-content: safe center;
  overflow-x: auto;
  padding: 2px;
}

.column {
  display: grid;
  flex: none;
  grid-template-rows: 1fr 2.9rem 1fr;
  place-items: center;
  padding: 0.3rem var(--gutter);
  border-radius: 12px;
  transition: background-color 0.25s, box-shadow 0.25s;
}

.column.current { background: var(--muted); box-shadow: 0 0 0 2px var(--border) }
.column.deciding { background: var(--gold-wash); box-shadow: 0 0 0 2px var(--gold) }
.column:has(.uncut) { padding-inline: 0 }

.sign { color: var(--muted-foreground); font-size: 1.2rem; white-space: nowrap }
.deciding .sign { color: var(--foreground); font-size: 0.85rem; font-weight: 700 }

.slot { display: flex; flex-direction: column; align-items: center; height: calc(var(--tile) + 1.3rem) }
.slot.is-first { flex-direction: column-reverse }
.caption { color: var(--muted-foreground); font-size: 0.75rem; line-height: 1.3rem; white-space: nowrap }
.current .caption { color: var(--foreground); font-weight: 600 }

.tile {
  display: flex;
  align-items: center;
  justify-content: center;
  min-width: var(--tile);
  height: var(--tile);
  padding-inline: 0.2em;
  border: 1.5px solid transparent;
  border-radius: 9px;
  background: var(--wash);
  color: var(--ink);
  font-size: calc(var(--tile) * 0.62);
  line-height: 1;
  transition: background-color 0.25s, border-color 0.25s;
}

.current .tile { border-color: var(--ink) }
.uncut .tile { min-width: 0; padding: 0; background: none }
.skipped .tile { min-width: 2rem; border: 1.5px dashed var(--border); background: none }
.tile.ended { min-width: 2.2rem; background: none; color: var(--muted-foreground); font-size: 0.8rem }
.tile.undeclared { border: 2px dashed var(--gold); background: var(--gold-wash) }

/* A seam takes no room, so that a letter's glyphs stay together. Its button sits on the tile's edge. */
.seam { position: relative; align-self: stretch }
.tile:has(.marked) { position: relative }
.seam.marked { position: absolute; inset-block: 0; left: calc(-1 * var(--gutter) - 2.5px); width: 2px; background: var(--ink) }

.seam button {
  position: absolute;
  left: 50%;
  display: grid;
  place-items: center;
  width: 1.5rem;
  height: 1.5rem;
  min-height: 0;
  padding: 0;
  border: 1px solid var(--border);
  border-radius: 50%;
  background: var(--sheet);
  color: var(--ink);
  font-size: 0.75rem;
  translate: -50%;
}

.is-first .seam button { bottom: -0.85rem }
.is-second .seam button { top: -0.85rem }
.seam button:hover, .seam.marked button { background: var(--ink); color: var(--sheet) }

.ruler { display: flex; flex-wrap: wrap; justify-content: center; gap: 1px; margin: 0; padding: 0; list-style: none }

.ruler li {
  margin: 0;
  padding: 0 0.45rem;
  border-radius: 6px;
  color: var(--muted-foreground);
  font-size: 1.1rem;
  transition: background-color 0.25s;
}

.ruler .has-first { background: var(--first); color: var(--sheet) }
.ruler .has-second { background: var(--second); color: var(--sheet) }
.ruler .has-first.has-second { background: linear-gradient(var(--first) 50%, var(--second) 50%) }

@media (max-width: 40rem) {
  .stage { --tile: 2.8rem; --gutter: 0.2rem }
  .column { grid-template-rows: 1fr 3.3rem 1fr }
  .is-first .seam button { bottom: -1.2rem }
  .is-second .seam button { top: -1.2rem }
}

@media (prefers-reduced-motion: reduce) {
  .column, .tile { transition: none }
}
