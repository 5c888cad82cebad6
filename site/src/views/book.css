main { display: flex; flex-direction: column; gap: 0.75rem; max-width: 50rem; margin-inline: auto; padding: 0.9rem 1.25rem 2rem; outline: none }
.title { display: flex; flex: 1 1 16rem; align-items: center; gap: 0.5rem; min-width: 0 }
.title input { flex: 1; min-width: 0; font-size: 1.1rem }
.notice { margin: 0; border-color: var(--gold); background: var(--gold-wash) }

.jumps { position: sticky; top: 0; z-index: 1; display: flex; flex-wrap: wrap; max-height: 6.5rem; overflow: auto; padding: 0.25rem; background: var(--paper) }
.jumps button { flex: none; min-width: 2.4rem; padding-inline: 0.5rem; font-size: 1.25rem }
.undeclared { text-decoration: underline dashed var(--gold); text-underline-offset: 0.3em }

.book { padding: 2.5rem 3rem; border: 1px solid var(--border); border-radius: 14px; background: var(--sheet); font-size: 1.15rem; line-height: 1.4; overflow-wrap: anywhere }
h2 { margin: 0 0 1em; font-size: 2.2em; letter-spacing: 0; text-align: center }
.guide { margin-bottom: 2em }
.guide p, .guide ol, .guide li { margin: 0.5em 0 }
.example { font: inherit; text-align: start; text-decoration: underline; white-space: normal }
.on-paper { display: none }
.no-words { font-style: italic; text-align: center }

h3 { margin: 1em 0 0.3em; border-bottom: 1px solid; font-size: 1.5em; letter-spacing: 0; outline: none; scroll-margin-top: 7rem }
h3 small { color: inherit; font-size: 0.6em; font-style: italic; font-weight: 400 }
.entry { margin: 0 0 0.2em; padding-inline-start: 1.2em; text-indent: -1.2em }
.spelling { font-weight: 700; white-space: pre-wrap }
sub { font-size: 0.7em; line-height: 0 }

@media screen and (max-width: 40rem) {
  main { padding-inline: 0.5rem }
  .jumps { flex-wrap: nowrap }
  .book { padding: 1.5rem 1rem }
  h2 { font-size: 1.7em }
  h3 { scroll-margin-top: 4.5rem }
}

@media print {
  main { display: block; max-width: none; padding: 0 }
  .controls, .notice, .jumps, .example { display: none }
  .on-paper { display: inline }
  .book { padding: 0; border: 0; background: none; color: #000; font-size: 11pt }
  .book * { color: inherit }
  .entries { columns: 2; column-gap: 2em }
  .lead, .entry, li { break-inside: avoid }
  h3 { break-after: avoid }
  .entries section:first-child h3 { margin-top: 0 }
}
