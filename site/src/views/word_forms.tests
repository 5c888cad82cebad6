import test_tabs { BrowserTab, css, open_tab }

import ../looking { add_words, first_words, open_own, question, ten_letters }

with test_tabs

test "new words are sorted in, repeats are reported, and it can be undone" {
  set_time_limit(120s)
  tab = open_tab("/")
  tab.click("Add words")
  expect tab.is_disabled("Add to the list")
  tab.type(css("#new-words"), "acha = axe\n\nai = ouch!\nab\tnew")
  tab.click("Add to the list")
  expect tab.is_visible("Added 2 words. Left out 1 exact repeat.")
  expect first_words(tab, 6) == "acha, ai, a'i, akari, a'u, ab" and tab.is_visible("Flagged 3")
  tab.click("Undo")
  expect tab.texts(css(".word-count")) == ["30 words"] and tab.is_disabled("Undo")
  tab.click("Redo")
  tab.reload()
  expect tab.texts(css(".word-count")) == ["32 words"]
}

test "a meaning with no word stays in the form, to be given one" {
  set_time_limit(120s)
  tab = open_tab("/")
  add_words(tab, "\tpaddle\nacha\taxe\n\t\n")
  expect tab.is_visible("Added 1 word.") and tab.has_text(css("dialog .alert"), "no word")
  expect tab.value(css("#new-words")) == "\tpaddle\n"
  tab.type(css("#new-words"), "aha\tpaddle")
  tab.click("Add to the list")
  expect first_words(tab, 3) == "acha, aha, ai" and tab.count(css("#new-words")) == 0
}

test "a row whose word's cell has several lines stays in the form" {
  set_time_limit(120s)
  tab = open_tab("/")
  add_words(tab, "\"acha\naha\"\taxe\nahi\tone\n")
  expect tab.is_visible("Added 1 word.") and first_words(tab, 2) == "ahi, ai"
  expect tab.texts(css(".gloss"))[0] == "one"
  expect tab.value(css("#new-words")) == "\"acha\naha\"\taxe"
  expect tab.texts(css("dialog .alert")) is [said]
    and said.contains("a word's cell has several lines")

  tab.type(css("#new-words"), "acha\taxe\naha\taxe")
  tab.click("Add to the list")
  expect first_words(tab, 3) == "acha, aha, ahi" and tab.count(css("#new-words")) == 0
}

test "rows of both kinds stay in the form, in their order, however often it's sent" {
  set_time_limit(120s)
  tab = open_own(ten_letters, "\tpaddle\n\"ka\nki\"\taxe\nma\thand\n\toar\n\"su\nsi\"\tfire")
  left = "\tpaddle\n\"ka\nki\"\taxe\n\toar\n\"su\nsi\"\tfire"
  expect tab.is_visible("Added 1 word.") and first_words(tab, 9) == "ma"
  expect tab.value(css("#new-words")) == left and tab.count(css("dialog .alert")) == 2
  tab.click("Add to the list")
  expect tab.is_visible("Added 0 words.") and tab.value(css("#new-words")) == left
}

test "quotes in the words of two rows are kept and flagged" {
  set_time_limit(120s)
  tab = open_tab("/")
  add_words(tab, "\"aki\tone\nuka\"\ttwo\n")
  expect tab.is_visible("Added 2 words.") and tab.count(css("#new-words")) == 0
  tab.click("Flagged 4")
  expect first_words(tab, 9) == `kafé, pêru, uka", "aki`
  expect tab.texts(css(".gloss"))[2..] == ["two", "one"]
}

test "Escape doesn't throw away the words that have been typed" {
  set_time_limit(120s)
  tab = open_tab("/")
  tab.click("Add words")
  tab.type(css("#new-words"), "acha = axe")
  for _ in 0..5 { tab.press("escape") }

  expect tab.count(css("#new-words")) == 1
  tab.click("Keep typing")
  tab.click("Add to the list")
  expect first_words(tab, 1) == "acha"
}

test "the comparison follows a word that's respelled, removed and brought back" {
  set_time_limit(120s)
  tab = open_tab("/")
  tab.click("Why a'i is after ai")
  tab.click("Edit ai")
  tab.type(css("#spelling"), " ")
  tab.press("enter")
  expect tab.is_disabled("Save")
  tab.type(css("#spelling"), "ay")
  tab.click("Save")
  expect question(tab) == "Why a'i comes before ay"
  tab.click("Edit ay")
  tab.click("Remove")
  expect question(tab) == "Compare two words"
  tab.press("ctrl+z")
  expect question(tab) == "Why a'i comes before ay"
}

test "two tabs share the work, and neither undoes the other's" {
  set_time_limit(120s)
  (one, other) = (open_tab("/"), open_tab("/"))
  one.click("Glottal stop: first letter")
  one.click("Edit akari")
  one.type(css("#spelling"), "aka")
  other.click("Edit ai")
  other.click("Remove")
  one.click("Save")
  expect first_words(other, 4) == "a'i, a'u, aka, chɨri"
  one.click("Undo")
  expect first_words(one, 4) == "a'i, a'u, akari, chɨri" and one.is_disabled("Undo")
}

test "a form that was left open doesn't overwrite a word of another dictionary" {
  set_time_limit(120s)
  (one, other) = (open_tab("/"), open_tab("/"))
  one.click("Edit ai")
  other.click("Start your own")
  other.click("Start empty")
  other.click("Cancel")
  add_words(other, "a\nb\nc\nd\ne")
  one.click("Save")
  expect first_words(other, 9) == "a, b, c, d, e"
}

const long_letters = "a g i k m n ng nk s t ts u"

fn correct(tab: BrowserTab, spelling: Str, typed: Str) {
  tab.click("Edit {spelling}")
  tab.type(css("#spelling"), typed)
  tab.click("Save")
}

fn use_scissors(tab: BrowserTab, spelling: Str, label: Str) {
  tab.type("First word", spelling)
  tab.press("escape")
  tab.click("{label} in the first word")
}

fn on_trial(tab: BrowserTab) -> List<Text> { tab.texts(css(".trial strong, .trial li")) }

fn printed(tab: BrowserTab) -> Text {
  tab.click("Dictionary")
  entries = tab.texts(css(".entries .entry")).join(", ")
  tab.click("Back to our work")
  entries
}

fn form_after_going_back(tab: BrowserTab, spelling: Str) -> Text {
  tab.click("Go back to what was agreed")
  tab.click("Edit {spelling}")
  tab.value(css("#spelling"))
}

test "a bar that's moved along with a correction is on trial" {
  set_time_limit(120s)
  tab = open_own(long_letters, "an|gatsa = path\nanu\nangatu\nangati")
  book = "angatsá (a·n·g·a·ts·á) path, anu, angati, angatu"
  correct(tab, "angatsa", "an|gatsá")
  expect on_trial(tab).is_empty() and printed(tab) == book

  tab.click("Undo")
  correct(tab, "angatsa", "angat|sá")
  expect on_trial(tab) == ["3 words move", "Changed breaks in 1 word"]
  expect first_words(tab, 9) == "anu, angati, angatsá, angatu"
  expect printed(tab) == book
  expect form_after_going_back(tab, "angatsá") == "an|gatsá"
}

test "an agreed break follows a correction while its removal is on trial" {
  set_time_limit(120s)
  tab = open_own(long_letters, "tsat|sa = path\nkutu\nkutsa")
  use_scissors(tab, "tsatsa", "Remove the break before s")
  correct(tab, "tsatsa", "kutsatsa")
  expect on_trial(tab).has("Changed breaks in 1 word")
  expect printed(tab) == "kutu, kutsa, kutsatsa (k·u·ts·a·t·s·a) path"
  expect form_after_going_back(tab, "kutsatsa") == "kutsat|sa"
}

test "an agreed break stays when the character beside it is corrected" {
  set_time_limit(120s)
  tab = open_own(long_letters, "an|gatsa = path\nanu\nanka")
  if each(true, false) {
    use_scissors(tab, "angatsa", "Mark a break before s")
    correct(tab, "angatsa", "an|kat|sa")
  } else {
    correct(tab, "angatsa", "ankatsa")
    expect first_words(tab, 9) == "anu, anka, ankatsa"
  }

  expect on_trial(tab).has("Changed breaks in 1 word")
  expect printed(tab) == "ankatsa (a·n·k·a·ts·a) path, anu, anka"
  expect form_after_going_back(tab, "ankatsa") == "an|katsa"
}

test "a correction that can't show where an agreed break belongs says what to do first" {
  set_time_limit(120s)
  tab = open_own(long_letters, "t|sa\nanu")
  use_scissors(tab, "tsa", "Remove the break before s")
  correct(tab, "tsa", "tsatsa")
  expect tab.has_text(css("dialog .alert"), "first agree to that or go back to what was agreed")
  tab.click("Cancel")
  expect first_words(tab, 9) == "anu, tsa" and form_after_going_back(tab, "tsa") == "t|sa"

  tab.type(css("#spelling"), "tsatsa")
  tab.click("Save")
  expect tab.has_text(css("dialog .alert"), "Keep each bar in its place")
  tab.type(css("#spelling"), "tsat|sa")
  tab.click("Save")
  expect on_trial(tab).is_empty() and printed(tab) == "anu, tsatsa (ts·a·t·s·a)"
}

test "a break that's cut off goes with its end of the word, and the other stays" {
  set_time_limit(120s)
  tab = open_own(long_letters, "an|gat|sa = path")
  correct(tab, "angatsa", "an|ga")
  expect on_trial(tab).is_empty() and printed(tab) == "anga (a·n·g·a) path"
}

test "two agreed breaks both follow a correction that has no bars" {
  set_time_limit(120s)
  tab = open_own(long_letters, "an|gat|sa = path")
  correct(tab, "angatsa", "kuangatsa")
  expect on_trial(tab).has("Changed breaks in 1 word")
  expect printed(tab) == "kuangatsa (k·u·a·n·g·a·t·s·a) path"
  expect form_after_going_back(tab, "kuangatsa") == "kuan|gat|sa"
}

test "a correction that's refused keeps what was typed, and is no step to undo" {
  set_time_limit(120s)
  tab = open_own(long_letters, "an|gatsa = path")
  tab.click("Edit angatsa")
  tab.type(css("#spelling"), "kumi")
  tab.type("Meaning", "road")
  tab.click("Save")
  expect tab.has_text(css("dialog .alert"), "nothing was saved")
  expect tab.value(css("#spelling")) == "kumi" and tab.value("Meaning") == "road"
  tab.click("Cancel")
  expect tab.texts(css(".headword, .gloss")) == ["angatsa", "path"]
  tab.click("Undo")
  expect tab.is_visible("There are no words yet.")
}

test "a word or a meaning is a repeat however its accent is stored" {
  set_time_limit(120s)
  tab = open_own(ten_letters, "m\u{e1} = hand")
  add_words(tab, "ma\u{301} = hand\nma\u{301} = arm\nMa\u{301} = hand")
  expect tab.texts(css(".word-count")) == ["3 words"]
  expect tab.is_visible("Added 2 words. Left out 1 exact repeat.")
  expect printed(tab) == "m\u{e1}1 hand, ma\u{301}2 arm, Ma\u{301} hand"

  add_words(tab, "ka = caf\u{e9}\nka = cafe\u{301}")
  expect tab.is_visible("Added 1 word. Left out 1 exact repeat.")
  tab.click("Download")
  tab.click("The sorted list, as text")
  expect tab.downloads()[0].text()
    == "ka\tcaf\u{e9}\nm\u{e1}\thand\nma\u{301}\tarm\nMa\u{301}\thand\n"
}

test "a meaning that begins with a line break is put on one line, and a ditto mark stays" {
  set_time_limit(120s)
  tab = open_own(ten_letters, "ka\t\"\nsea\nwave\"\nma\thand\n")
  expect printed(tab) == "ka sea wave, ma hand"
  add_words(tab, "ri\t\"\nfish\"")
  add_words(tab, "sa\twater\nse\t\"\nsi\t\"\nsu\tfire\n")
  expect tab.is_visible("Added 4 words.")
  expect printed(tab) == `ka sea wave, ma hand, ri fish, sa water, se ", si ", su fire`
}
