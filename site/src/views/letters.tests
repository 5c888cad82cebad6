import test_tabs { css, open_tab }

import ../looking { first_words, question, tiles }

with test_tabs

test "a typed alphabet splits and sorts the words again" {
  set_time_limit(120s)
  tab = open_tab("/")
  tab.click("Edit letters and marks")
  tab.type(css("#letters"), "y w u t s r p o ñ n m k ɨ i h g e ch a")
  tab.type(css("#tone-marks"), "è é")
  tab.click("Use this alphabet")
  expect tiles(tab, "second") == "t.s.ã.n.g.à.i"
  expect question(tab) == "Why tsãngài comes before tsãngá'i"
  expect first_words(tab, 5) == "yura, wasi, wasi yura, wasima, tuki"
  expect tab.texts(css(".signs dd")) == ["à á", "ã", "' ’ ʼ ꞌ"]
  expect tab.texts(css(".trial li")) == ["Changed alphabet", "Changed tone marks"]
}

test "a mistake is explained, and a form that's left changes nothing" {
  set_time_limit(120s)
  tab = open_tab("/")
  tab.click("Edit letters and marks")
  tab.type(css("#letters"), "b a A")
  tab.click("Use this alphabet")
  expect tab.has_text(css("dialog .alert"), "‹a› is in the alphabet twice.")
  tab.click("Cancel")
  expect tab.count(css(".letter")) == 21 and tab.count(css(".trial")) == 0
  tab.click("Edit letters and marks")
  expect tab.value(css("#letters")).starts_with("a ch e h")
}

test "a letter can be dragged to another place" {
  set_time_limit(120s)
  tab = open_tab("/")
  tab.resize(1280, 1400)
  tab.drag(css(".letter", text: "h"), css(".letters li:first-child button"))
  expect tab.texts(css(".letter"))[..4] == ["h", "a", "ch", "e"]
  expect first_words(tab, 3) == "hẽta, heti, ai"
}

test "a glottal stop in the alphabet says why its choices do nothing" {
  set_time_limit(120s)
  tab = open_tab("/")
  tab.click("Edit letters and marks")
  tab.type(css("#letters"), "a i ’ k r u")
  tab.click("Use this alphabet")
  expect first_words(tab, 4) == "ai, a'i, a'u, akari"
  expect tab.has_text(css("main"), "The glottal stop is in your alphabet")
}

test "an alphabet from another tab is replaced at the second press" {
  set_time_limit(120s)
  (one, other) = (open_tab("/"), open_tab("/"))
  one.click("Edit letters and marks")
  one.type(css("#letters"), "b a")
  other.click("Declare f as a letter")
  one.click("Use this alphabet")
  expect other.count(css(".letter")) == 22
  one.click("Use this alphabet")
  expect other.texts(css(".letter")) == ["b", "a"]
}
