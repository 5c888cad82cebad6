// Reads back what the page shows.
import test_tabs { BrowserTab, css }

pub fn question(tab: BrowserTab) -> Text { tab.texts(css("#comparison h2")).join("") }

pub fn narration(tab: BrowserTab) -> Text { tab.texts(css(".narration")).join("") }

// The scissors inside a long letter read as a space. A real space is drawn as ␣.
pub fn tiles(tab: BrowserTab, side: Str) -> Text {
  tab.texts(css(".is-{side} .tile.word")).join(".").replace(" ", "")
}

// Only the rows near the top of the list are drawn.
pub fn first_words(tab: BrowserTab, count: Size) -> Text {
  words = tab.texts(css(".headword"))
  words[..min(count, words.size)].join(", ")
}
