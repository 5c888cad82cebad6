@import "stet/look";

@palette { color: #1f6b4f; gray: warm }

:root {
  --radius: 10px;

  /* These faces place stacked accents well, and the first two are made for such alphabets. */
  --font-word: "Charis SIL", "Gentium Plus", "Noto Serif", Cambria, "Times New Roman", "Liberation Serif", serif;
  --font-heading: var(--font-word);

  --paper: light-dark(#f6f1e6, #151814);
  --sheet: light-dark(#fffdf8, #1e221d);
  --forest: #16382c;

  /* The first word is annatto red and the second genipap blue, wherever they appear. */
  --first: light-dark(#ad3c17, #ff9f7d);
  --first-wash: light-dark(#fce9df, #43261b);
  --second: light-dark(#27498f, #9dbcff);
  --second-wash: light-dark(#e3eafa, #202e4d);
  --gold: light-dark(#c98a06, #e2b03c);
  --gold-wash: light-dark(#fdf0c6, #3b3216);
}

html, body { background: var(--paper) }

.word { font-family: var(--font-word); font-variant-ligatures: none }

/* A word that's parted at a hyphen reads as another affix, so it only wraps if no line can hold it. */
.whole { display: inline-block; max-width: 100%; text-decoration: inherit }

dialog .word { font-size: 1.25rem }
.is-first { --ink: var(--first); --wash: var(--first-wash) }
.is-second { --ink: var(--second); --wash: var(--second-wash) }

.panel {
  display: flex;
  flex-direction: column;
  gap: 0.85rem;
  min-width: 0;
  padding: 1.1rem 1.25rem;
  border: 1px solid var(--border);
  border-radius: 14px;
  background: var(--sheet);
}

.panel h2 { margin: 0; font-family: var(--font-word); font-size: 1.4rem; letter-spacing: 0 }
.panel p { margin: 0 }

@media (max-width: 40rem) {
  .panel { padding: 0.9rem 0.75rem }
}

@media print {
  :root:has(#book) { --paper: #fff }
}
