import test_tabs { BrowserTab, css, open_tab }

import ../fixtures { dictionary_of, with_letters }
import ../looking { first_words, question, tiles }
import ../rules/archive { write_dictionary }

with test_tabs

// These lists are short, so that every row is drawn.
fn open_with(words: Str) -> BrowserTab {
  dictionary = dictionary_of(words.replace(", ", "\n"), convention: with_letters("a n aa"))
  tab = open_tab("/")
  tab.store(:unsent, "dictionary", write_dictionary(dictionary))
  tab.reload()
  tab
}

test "with several things on trial, every link steps its pair as the list has it" {
  set_time_limit(120s)
  tab = open_with("aá, áa, ãn, anna, An, an, a|an, nx, a")
  agreed = ["a", "aan", "an", "An", "ãn", "anna", "nx", "aá", "áa"]
  trial = ["a", "An", "an", "anna", "ãn", "nx", "áa", "aá", "aan"]
  expect first_words(tab, 9) == agreed.join(", ")

  tab.click("Why aan is after a")
  tab.click("Remove the break before a in the first word")
  tab.click("Nasal marks: make new letters")
  tab.click("Read marks: from the end")
  tab.click("Capitals: before small letters")
  expect first_words(tab, 9) == trial.join(", ") and tab.is_visible("8 words move")
  expect tab.texts(css(".shift")) == ["↑2", "⇅", "↑2", "⇅", "↑1", "↑2", "⇅", "↓7"]

  links = tab.texts(css(".why"))
  expect links[0] == "before An"
  for at in 1..trial.size {
    (word, other) = (trial[at], links[at].words().list()[2])
    is_before = trial[at + 1..].has(other)
    expect links[at] == "now {if is_before { "before" } else { "after" }} {other}"
    (early, late) = if is_before { (word, other) } else { (other, word) }
    tab.click("Why {word} is {links[at]}")
    expect question(tab) == "Why {early} comes before {late}"
    tab.click(css("strong", text: "As agreed"))
    expect question(tab) == "Why {late} comes before {early}"
  }

  // The last link was that of aan, which each version splits by its own breaks.
  expect tiles(tab, "first") == "a.a.n"
  tab.click(css("strong", text: "On trial"))
  expect tiles(tab, "first") == "aa.n"
}

test "undeclared characters that are invisible, or too many to list, are still shown" {
  set_time_limit(120s)
  tab = open_with("a\u{34f}, a\u{200b}\u{301}, an, nbcdefghi")
  expect tab.texts(css(".headword mark")).join(" ") == "U+200B◌\u{301} b c d e f g h i aU+034F"
  expect tab.texts(css(".character")).join(" ") == "U+200B b c d e f g h"
  expect tab.is_visible("…and 2 more, marked in the word list.") and tab.is_visible("Flagged 3")
}
