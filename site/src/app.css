.masthead {
  display: flex;
  flex-wrap: wrap;
  align-items: center;
  justify-content: space-between;
  gap: 0.4rem 1rem;
  padding: 0.6rem max(1.25rem, 50vw - 43.75rem) calc(0.6rem + 7px);
  background:
    conic-gradient(from 135deg at 50% 0, var(--paper) 90deg, transparent 0) bottom / 14px 7px repeat-x,
    var(--forest);
  color: #f6f1e6;
}

hgroup { display: flex; flex-flow: row wrap; align-items: baseline; gap: 0 1rem }
h1 { margin: 0; font-size: 1.55rem; letter-spacing: 0 }
hgroup p { margin: 0; color: #bcd3c5 }

.alert { margin: 0.9rem 1.25rem 0 }
main { display: grid; grid-template-columns: minmax(0, 1fr); align-items: start; gap: 1rem; max-width: 90rem; margin-inline: auto; padding: 0.9rem 1.25rem 2rem }
main[hidden] { display: none }

@media screen and (min-width: 64rem) {
  main { grid-template-columns: minmax(0, 1fr) clamp(25rem, 37vw, 32rem); grid-template-rows: auto auto 1fr }
}

@media (max-width: 40rem) {
  main { padding-inline: 0.5rem }
}

/* While the book is open, nothing else is printed, unless a dialog stands in its place. */
@media print {
  .shows-book > :global(:not(#book, dialog)) { display: none }
}
