import test_tabs { css, open_tab }

import ../looking { first_words, question }

with test_tabs

test "a committee starts from nothing, and takes its sorted list away" {
  set_time_limit(120s)
  tab = open_tab("/")
  expect tab.is_visible("invented sample")
  tab.click("Start your own")
  tab.click("Start empty")
  tab.type(css("#letters"), "u k kw w a")
  tab.click("Use this alphabet")
  expect tab.is_visible("There are no words yet.") and not tab.is_visible("invented sample")
  expect question(tab) == "Compare two words" and tab.count(css(".trial")) == 0

  tab.click("Add words")
  tab.type(css("#new-words"), "kwu = one\nka = two\nk|wa\nuá = four")
  tab.click("Add to the list")
  expect first_words(tab, 9) == "uá, kwa, ka, kwu" and question(tab) == "Why kwa comes before ka"
  tab.click("Download")
  tab.click("The sorted list, as text")
  expect tab.downloads()[0].text() == "uá\tfour\nk|wa\t\nka\ttwo\nkwu\tone\n"
}

test "the work can be carried to another computer, trial and all" {
  set_time_limit(120s)
  tab = open_tab("/")
  tab.click("Glottal stop: first letter")
  tab.click("Download")
  tab.click("All the work, to open later")

  other = open_tab("/", browser: "laptop")
  other.add_file("notes.json", "application/json", "\{}".bytes)
  other.type(css("input[type=file]"), "notes.json")
  expect other.has_text(css(".toast"), "nothing was changed")
  other.add_file("work.json", "application/json", tab.downloads()[0].body)
  other.type(css("input[type=file]"), "work.json")
  other.click("Cancel")
  expect other.is_visible("Moved 0")
  other.type(css("input[type=file]"), "work.json")
  other.click("Open the file")
  expect first_words(other, 4) == "a'i, a'u, ai, akari" and other.is_visible("Moved 4")
}

test "starting again can be called off, or undone" {
  set_time_limit(120s)
  tab = open_tab("/")
  tab.click("Start your own")
  tab.press("escape")
  expect tab.is_visible("All 30")
  tab.click("Start your own")
  tab.click("Start empty")
  tab.click("Cancel")
  tab.click("Undo")
  expect tab.is_visible("All 30")
  tab.click("Redo")
  tab.click("Bring back the sample")
  expect question(tab) == "Why tsãngá'i comes before tsãngài"
}
