// Sets the page up, and reads back what it shows.
import test_tabs { BrowserTab, css, open_tab }

pub const ten_letters = "a e i k m r s u w y"

pub fn open_own(letters: Str, lines: Str) -> BrowserTab {
  tab = open_tab("/")
  tab.click("Start your own")
  tab.click("Start empty")
  tab.type(css("#letters"), letters)
  tab.click("Use this alphabet")
  add_words(tab, lines)
  tab
}

pub fn add_words(tab: BrowserTab, lines: Str) {
  tab.click("Add words")
  tab.paste(css("#new-words"), lines)
  tab.click("Add to the list")
}

pub fn open_file(tab: BrowserTab, contents: [u8]) {
  tab.add_file("work.json", "application/json", contents)
  tab.type(css("input[type=file]"), "work.json")
  tab.click("Open the file")
}

pub fn open_own_book(letters: Str, lines: Str) -> BrowserTab {
  tab = open_own(letters, lines)
  tab.click("Dictionary")
  tab
}

// Goes from the book to the work, agrees to the trial with these choices, and comes back.
pub fn agree_to(tab: BrowserTab, choices: [Str]) {
  tab.click("Back to our work")
  for choice in choices { tab.click(choice) }

  tab.click("Agree to this")
  tab.click("Dictionary")
}

pub fn question(tab: BrowserTab) -> Text { tab.texts(css("#comparison h2")).join("") }

pub fn narration(tab: BrowserTab) -> Text { tab.texts(css(".narration")).join("") }

// The scissors inside a long letter read as a space. A real space is drawn as ␣.
pub fn tiles(tab: BrowserTab, side: Str) -> Text {
  tab.texts(css(".is-{side} .tile.word")).join(".").replace(" ", "")
}

// Only the rows near the top of the list are drawn.
pub fn first_words(tab: BrowserTab, count: Size) -> Text {
  words = tab.texts(css(".headword"))
  words[..min(count, words.size)].join(", ")
}

pub fn headings(tab: BrowserTab) -> Text { tab.texts(css(".entries h3")).join(" / ") }

// The first word of each thing that's said to break ties.
pub fn ties(tab: BrowserTab) -> List<Text> {
  tab.texts(css(".guide li")).map(rule => Text(rule.cut(' ').0))
}
