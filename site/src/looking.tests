// Sets the page up, and reads back what it shows.
import test_tabs { BrowserTab, css, open_tab }

pub fn open_own(letters: Str, lines: Str) -> BrowserTab {
  tab = open_tab("/")
  tab.click("Start your own")
  tab.click("Start empty")
  tab.type(css("#letters"), letters)
  tab.click("Use this alphabet")
  add_words(tab, lines)
  tab
}

pub fn add_words(tab: BrowserTab, lines: Str) {
  tab.click("Add words")
  tab.paste(css("#new-words"), lines)
  tab.click("Add to the list")
}

pub fn question(tab: BrowserTab) -> Text { tab.texts(css("#comparison h2")).join("") }

pub fn narration(tab: BrowserTab) -> Text { tab.texts(css(".narration")).join("") }

// The scissors inside a long letter read as a space. A real space is drawn as ␣.
pub fn tiles(tab: BrowserTab, side: Str) -> Text {
  tab.texts(css(".is-{side} .tile.word")).join(".").replace(" ", "")
}

// Only the rows near the top of the list are drawn.
pub fn first_words(tab: BrowserTab, count: Size) -> Text {
  words = tab.texts(css(".headword"))
  words[..min(count, words.size)].join(", ")
}
