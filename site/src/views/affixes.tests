// Follows the choice about affixes through the list, the stepper, the book and saved work.
import test_tabs { BrowserTab, css, open_tab }

import ../looking {
  add_words, agree_to, first_words, headings, narration, open_file, open_own, open_own_book,
  question, ten_letters, ties,
}
import ../rules/archive { file_without_affixes }

with test_tabs

const by_letters = "Affixes: by their letters"

fn spellings(tab: BrowserTab) -> Text { tab.texts(css(".entries .spelling")).join(", ") }

test "affixes can be tried by their letters, and are filed so in the book once that's agreed" {
  set_time_limit(120s)
  tab = open_own(ten_letters, "-re\nre\nrema\nka-\nka\nkama\n-ka\nwasima\nwasi yura\nwasi")
  as_written = "-ka, -re, ka, ka-, kama, re, rema, wasi, wasi yura, wasima"
  expect first_words(tab, 10) == as_written
  tab.type("First word", "-re")
  tab.type("Second word", "ka")
  tab.press("escape")
  tab.click("Try {by_letters}")
  expect first_words(tab, 10) == "ka, ka-, -ka, kama, re, -re, rema, wasi, wasi yura, wasima"
  expect tab.is_visible("6 words move") and tab.texts(css(".trial li")) == [by_letters]
  expect question(tab) == "Why ka comes before -re"
  tab.click("Undo")
  expect first_words(tab, 10) == as_written and tab.count(css(".trial")) == 0
  tab.click("Redo")

  tab.click("Dictionary")
  expect headings(tab) == "- / k / r / w" and spellings(tab) == as_written
  expect not tab.has_text(css(".guide"), "passed over")
  agree_to(tab, [])
  expect headings(tab) == "k / r / w" and tab.has_text(css(".guide"), "first letter to its last")
  expect ties(tab) == ["Nasal", "Tone", "Glottal", "Capitals", "Affixes"]
  expect tab.texts(css(".example")) == ["ka comes before ka-"]

  tab.click(css(".guide li:last-child .example"))
  expect narration(tab).ends_with("‹ka› (bare) comes before ‹ka-› (at the end).")
  expect tab.texts(css(".chapter[aria-current=step] .title")) == ["Affixes"]
  expect tab.texts(css(".is-second .caption")) == ["in the word", "in the word", "at the end"]
  expect tab.texts(css(".ruler .has-first, .ruler .has-second")) == ["bare", "at the end"]
}

test "what's passed over counts after marks and capitals, even if hyphens are ignored" {
  set_time_limit(120s)
  tab = open_own_book(ten_letters, "-ma-\n-má\nMa\n-ma\nmá\nma-\nma")
  for choice in [by_letters, "Spaces and hyphens: ignored"] {
    agree_to(tab, [choice])
    expect spellings(tab) == "ma, ma-, -ma, -ma-, Ma, má, -má"
    expect ties(tab) == ["Nasal", "Tone", "Glottal", "Capitals", "Affixes"]
    expect [2, 4, 5].flat_map(at => tab.texts(css(".guide li:nth-child({at}) .example")))
      == ["Ma comes before má", "-ma- comes before Ma", "ma comes before ma-"]
    expect tab.count(css(".example")) == 3
  }
}

test "a hyphen inside an affix counts as was chosen" {
  set_time_limit(120s)
  tab = open_own(ten_letters, "-kari\nkari\n-ka-ri\nkaa\nka-ri")
  tab.click(by_letters)
  expect first_words(tab, 5) == "ka-ri, -ka-ri, kaa, kari, -kari"
  tab.click("Spaces and hyphens: ignored")
  expect first_words(tab, 5) == "kaa, kari, ka-ri, -kari, -ka-ri"
}

test "an affix's glottal stop counts as was chosen, and a lone hyphen keeps its heading" {
  set_time_limit(120s)
  tab = open_own_book(ten_letters, "-'a\n'a\n-a\na\n-")
  agree_to(tab, [by_letters])
  expect tab.texts(css(".entries section")) == ["- -", "a a -a 'a -'a"]
  agree_to(tab, ["Glottal stop: first letter"])
  expect tab.texts(css(".entries section")) == ["- -", "' 'a -'a", "a a -a"]
}

test "an affix is filed under its undeclared character" {
  set_time_limit(120s)
  tab = open_own_book(ten_letters, "-fa\n=ka\nfa\n-f\nka")
  agree_to(tab, [by_letters])
  expect tab.texts(css(".entries section"))
    == ["k ka", "=, not in the alphabet =ka", "f, not in the alphabet -f fa -fa"]
}

fn has_agreed(tab: BrowserTab, affixes: Str) -> Bool {
  tab.texts(css("[aria-label=Affixes] [aria-pressed=true]")) == [affixes]
    and tab.count(css(".trial")) == 0
}

test "the choice about affixes is kept, and older work has them as written" {
  set_time_limit(120s)
  tab = open_tab("/")
  expect has_agreed(tab, "as written")
  tab.click(by_letters)
  expect tab.is_visible("No word moves")
  tab.click("Agree to this")
  tab.reload()
  expect has_agreed(tab, "by their letters")
  tab.click("Download")
  tab.click("All the work, to open later")

  other = open_tab("/", browser: "laptop")
  open_file(other, tab.downloads()[0].body)
  expect has_agreed(other, "by their letters")
  open_file(other, file_without_affixes.bytes)
  expect has_agreed(other, "as written") and first_words(other, 2) == "-s, ts"

  tab.click("Start your own")
  tab.click("Start empty")
  tab.click("Cancel")
  expect has_agreed(tab, "as written")
  tab.store(:unsent, "dictionary", file_without_affixes)
  tab.reload()
  expect has_agreed(tab, "as written") and first_words(tab, 2) == "-s, ts"
}

test "a choice is on trial even with no alphabet, and the first alphabet agrees to it" {
  set_time_limit(120s)
  tab = open_tab("/")
  tab.click("Start your own")
  tab.click("Start empty")
  tab.click("Cancel")
  add_words(tab, "-re\nka\nre")
  expect first_words(tab, 9) == "-re, ka, re"
  tab.click(by_letters)
  expect tab.texts(css(".trial strong, .trial li")) == ["3 words move", by_letters]
  expect first_words(tab, 9) == "ka, re, -re"
  tab.click("Declare k as a letter")
  expect has_agreed(tab, "by their letters") and first_words(tab, 9) == "ka, re, -re"
}

test "an affix that has a space in it is kept whole in the deciding sentence" {
  set_time_limit(120s)
  tab = open_own(ten_letters, "- ma\nma -\nma")
  tab.click(by_letters)
  expect first_words(tab, 9) == "ma, ma -, - ma"
  tab.type("First word", "ma -")
  tab.type("Second word", "- ma")
  expect narration(tab)
    == "Only what was passed over tells these words apart, so ‹ma -› (at the end) comes before "
      + "‹- ma› (at the start)."
  expect tab.texts(css(".narration .whole")) == ["‹ma -›", "‹- ma›"]
}
