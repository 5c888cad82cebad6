import test_tabs { BrowserTab, css, open_tab, role }

import ../looking { narration, open_own, question, ten_letters, tiles }

with test_tabs

test "the page opens on a pair that only its tone tells apart" {
  set_time_limit(120s)
  tab = open_tab("/")
  expect question(tab) == "Why tsãngá'i comes before tsãngài"
  expect tiles(tab, "first") == "ts.ã.ng.á.'.i" and tiles(tab, "second") == "ts.ã.ng.à.i"
  expect tab.texts(css(".sign")).join("") == "===▲ first"
  expect tab.texts(css(".deciding .caption")) == ["acute", "grave"]
  expect tab.texts(css(".ruler .has-first")) == ["acute"]
  expect tab.texts(css(".ruler .has-second")) == ["grave"]
  expect narration(tab) == "‹á› (acute) comes before ‹à› (grave) in the order of the tone marks."
}

test "a word can be found by its meaning, or typed" {
  set_time_limit(120s)
  tab = open_tab("/")
  tab.type("First word", "pepper")
  tab.click(role(:option))
  tab.type("Second word", "patwa")
  expect tab.value("First word") == "patsi"
  expect tab.texts(css(".picker .meaning")) == ["pepper", "not in the list as typed"]
  expect question(tab) == "Why patwa comes before patsi"
  expect tab.texts(css(".deciding .caption, .deciding .sign"))
    == ["letter 18", "▼ first", "letter 17"]
}

test "a blank word asks for another, and a word ties with itself" {
  set_time_limit(120s)
  tab = open_tab("/")
  tab.type("First word", " ")
  expect question(tab) == "Compare two words"
  tab.type("First word", "tsãngài")
  expect question(tab) == "Why tsãngài ties with tsãngài"
}

test "a listed word brings its break with it when it's typed" {
  set_time_limit(120s)
  tab = open_tab("/")
  tab.type("First word", each("patsa", "pat|sa"))
  expect tiles(tab, "first") == "p.a.t.s.a"
  tab.click("Remove the break before s in the first word")
  expect tiles(tab, "first") == "p.a.ts.a"
}

test "a break can be marked in a word that isn't listed" {
  set_time_limit(120s)
  tab = open_tab("/")
  tab.type("Second word", "asha")
  tab.click("Mark a break before h in the second word")
  expect tiles(tab, "second") == "a.s.h.a" and tab.value("Second word") == "as|ha"
  expect question(tab) == "Why asha comes before tsãngá'i"
}

test "an undeclared character keeps its tile, and is flagged there" {
  set_time_limit(120s)
  tab = open_tab("/")
  tab.type("First word", "a\u{200b} bê")
  expect tiles(tab, "first") == "a.U+200B.␣.b.ê"
  expect tab.texts(css(".tile.undeclared")) == ["U+200B", "b", "ê"]
}

fn at_glottal_pass(letters: Str, first: Str, second: Str) -> BrowserTab {
  tab = open_tab("/")
  tab.click("Edit letters and marks")
  tab.type(css("#letters"), letters)
  tab.click("Use this alphabet")
  tab.type("First word", first)
  tab.type("Second word", second)
  tab.press("escape")
  tab.click(css(".chapter .title", text: "Glottal stops"))
  tab
}

test "a letter that has a glottal sign in it is said to be counted as a letter" {
  set_time_limit(120s)
  tab = at_glottal_pass("a i k k' r u", "k'a", "k'a'")
  expect tab.texts(css(".is-first .caption")) == ["counted as a letter", "no stop"]
  expect tab.texts(css(".is-second .caption")) == ["counted as a letter", "no stop", "glottal stop"]
  expect question(tab) == "Why k'a comes before k'a'"
}

test "a glottal stop that's in the alphabet is said to be counted as a letter" {
  set_time_limit(120s)
  tab = at_glottal_pass("a i ’ k r u", "a'i", "A'i")
  expect tab.texts(css(".is-first .caption")) == ["no stop", "counted as a letter", "no stop"]
  expect tab.texts(css(".is-second .caption")) == ["no stop", "counted as a letter", "no stop"]
  tab.click("Deciding moment")
  expect question(tab) == "Why a'i comes before A'i"
  expect narration(tab).ends_with("since small letters go first.")
}

test "a glottal sign with an accent is undeclared in the pass for glottal stops too" {
  set_time_limit(120s)
  tab = at_glottal_pass(ten_letters, "a'\u{301}i", "a'\u{301}'i")
  expect tab.texts(css(".is-first .caption")) == ["no stop", "undeclared", "no stop"]
  expect tab.texts(css(".is-second .caption"))
    == ["no stop", "undeclared", "glottal stop", "no stop"]
  expect question(tab) == "Why a'\u{301}i comes before a'\u{301}'i"
}

test "on a phone, the deciding sentence doesn't part a word at its hyphen" {
  set_time_limit(120s)
  tab = open_own(ten_letters, "ma\n-ma\n-ma-")
  tab.click("Affixes: by their letters")
  tab.click("Agree to this")
  tab.click("Why -ma- is after -ma")
  tab.resize(390, 800)
  expect tab.texts(css(".narration .whole")) == ["‹-ma›", "‹-ma-›"]

  // A line is 23 pixels high.
  expect tab.bounding_boxes(css(".narration .whole")).all(word => word.height < 30.0)
}
