import test_tabs { css, open_tab }

import ../looking { first_words, narration, open_own, question, ten_letters }

with test_tabs

test "the list is in the committee's order, and a search keeps each word's number" {
  set_time_limit(120s)
  tab = open_tab("/")
  expect tab.texts(css(".word-count")) == ["30 words"]
  expect first_words(tab, 10) == "ai, a'i, akari, a'u, chɨri, hẽta, heti, iwa, ɨa, Ɨa"
  tab.type("Find a word", "pat")
  expect first_words(tab, 10) == "patsa, patu, patsi"
  expect tab.texts(css("td.place")) == ["18", "19", "20"]
}

test "each row links to why it stands beside its neighbour" {
  set_time_limit(120s)
  tab = open_tab("/")
  tab.click("Why heti is after hẽta")
  expect question(tab) == "Why hẽta comes before heti"
  expect narration(tab) == "‹a› (letter 1) comes before ‹i› (letter 5) in the alphabet."
  tab.click("Why ai is before a'i")
  expect question(tab) == "Why ai comes before a'i" and tab.is_focused(css("#comparison"))
}

test "an undeclared character is marked in its word" {
  set_time_limit(120s)
  tab = open_tab("/")
  tab.type("Find a word", "coffee")
  expect first_words(tab, 2) == "kafé" and tab.texts(css(".headword mark")) == ["f"]
}

test "a link to a long word can be read to its last letter" {
  set_time_limit(120s)
  long = "kamarisuwayekamarisuwayekamarisuway"
  tab = open_own(ten_letters, "{long}\n{long}a\nma")
  expect tab.texts(css(".why")) == ["before {long}a", "after {long}", "after {long}a"]
  for width in [1280, 390] {
    tab.resize(width, 800)
    list = tab.bounding_box(css(".words"))
    expect tab.bounding_boxes(css(".why")).all(link => link.x + link.width <= list.x + list.width)
    expect not tab.overflows_horizontally(css(".why"))
  }
}
