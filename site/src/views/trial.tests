import test_tabs { css, open_tab }

import ../looking { first_words, narration, question }

with test_tabs

test "every word that moves says how far, and links to why" {
  set_time_limit(120s)
  tab = open_tab("/")
  tab.click("Glottal stop: first letter")
  expect tab.texts(css(".trial strong, .trial li"))
    == ["4 words move", "Glottal stop: first letter"]
  tab.click("Moved 4")
  expect first_words(tab, 9) == "a'i, a'u, ai, akari"
  expect tab.texts(css(".shift")) == ["↑1", "↑2", "↓2", "↓1"]
  expect tab.texts(css(".why"))
    == ["now before ai", "now before ai", "now after a'u", "now after a'u"]

  tab.click("Why akari is now after a'u")
  expect question(tab) == "Why a'u comes before akari"
  expect tab.texts(css(".version .word")) == ["akari first, on letters", "a'u first, on letters"]
  tab.click(css("strong", text: "As agreed"))
  expect question(tab) == "Why akari comes before a'u"
  expect narration(tab) == "‹k› (letter 7) comes before ‹u› (letter 19) in the alphabet."

  // A further change shows the trial again.
  tab.click("Capitals: before small letters")
  expect question(tab) == "Why a'u comes before akari"
}

test "a trial can be agreed to, and the next is measured from there" {
  set_time_limit(120s)
  tab = open_tab("/")
  tab.click("Glottal stop: first letter")
  tab.click("Agree to this")
  expect tab.count(css(".trial, .shift, .version")) == 0
  tab.click("Glottal stop: last letter")
  expect tab.texts(css(".shift"))[..4] == ["↑2", "↑2", "↓2", "↓2"]
  tab.click("Go back to what was agreed")
  expect first_words(tab, 4) == "a'i, a'u, ai, akari"
  tab.click("Moved 0")
  expect tab.is_visible("No word has moved from the agreed order.")
}

test "marking a break moves the word in the list" {
  set_time_limit(120s)
  tab = open_tab("/")
  tab.type("First word", "patsi")
  tab.press("escape")
  tab.click("Mark a break before s in the first word")
  expect tab.texts(css(".trial strong, .trial li")) == ["2 words move", "Changed breaks in 1 word"]
  tab.click("Moved 2")
  expect first_words(tab, 9) == "patsi, patu" and tab.count(css(".headword .break")) == 1
  tab.click(css("strong", text: "As agreed"))
  expect tab.is_disabled("Mark a break before s in the first word")
}

test "a move gives the word's former number, and the pass that decides under each convention" {
  set_time_limit(120s)
  tab = open_tab("/")
  tab.click("Try Tone marks: ignored")
  expect tab.texts(css(".version .word"))
    == ["tsãngá'i first, on tone marks", "tsãngài first, on glottal stops"]
  tab.type("Find a word", "kingfisher")
  expect tab.texts(css("td.place")) == ["26"]
  expect tab.attribute(css(".shift"), "data-tip") == "Was number 25"

  // These two now tie, so they have gone back to the order that they were entered in.
  tab.type("Find a word", "trap")
  tab.click("Why máru is now before marú")
  expect tab.texts(css(".version .word")) == ["marú first, on tone marks", "they tie"]
}
