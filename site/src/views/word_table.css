.words { flex: 1 1 auto; min-height: 8rem; --row-background: var(--sheet) }
.words :global(.place) { color: var(--muted-foreground); font-size: 0.8rem }
.entry { display: flex; align-items: center; justify-content: space-between }
.pencil { flex: none; color: var(--muted-foreground) }
.headword { margin-inline-end: 0.2rem; font-size: 1.25rem; overflow-wrap: anywhere }
.gloss { font-style: italic }
.break { margin-inline: 1.5px; border-inline-start: 1.5px dotted var(--muted-foreground) }
mark { padding: 0 2px; border-bottom: 2px dashed var(--gold); border-radius: 3px; background: var(--gold-wash); color: inherit }
.why { color: var(--muted-foreground); font-size: 0.82rem; font-weight: 400; text-align: start; white-space: normal; overflow-wrap: anywhere }
.why > span { text-decoration: inherit }
.shift { margin-inline-end: 0.35rem; font-size: 0.85rem; font-weight: 700 }
.shift + .why { color: var(--foreground) }
.words :global(tr:has(.shift)) { --row-background: color-mix(in srgb, var(--gold-wash) 55%, var(--sheet)) }
.words :global(td), .words :global(th) { padding-inline: 0.4rem }
.filters { --gap: 0.4rem }
.filters > :global(:first-child) { flex: 1 1 8rem; width: auto; min-width: 0 }

@media screen and (width < 64rem) {
  .words { max-height: 80vh }
}

@media (hover: hover) {
  .pencil { opacity: 0 }
  :global(tr:hover) .pencil, .pencil:focus-visible { opacity: 1 }
}
