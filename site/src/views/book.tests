import test_tabs { BrowserTab, becomes_true, css, open_tab }

import ../looking {
  add_words, agree_to, first_words, headings, narration, open_file, open_own_book, question,
  ten_letters, ties,
}
import ../rules/archive { untitled_file }

with test_tabs

fn open_book() -> BrowserTab {
  tab = open_tab("/")
  tab.click("Dictionary")
  tab
}

fn title(tab: BrowserTab) -> Text { tab.texts(css(".book h2")).join("") }

fn under(tab: BrowserTab, heading: Str, part: Str = ".spelling") -> Text {
  at = tab.texts(css(".entries h3")).find(heading) else panic("there's no such heading")
  tab.texts(css(".entries section:nth-of-type({at + 1}) {part}")).join(", ")
}

test "the sample's book has every entry, whatever the list is filtered by" {
  set_time_limit(120s)
  tab = open_tab("/")
  tab.type("Find a word", "pat")
  tab.click("Dictionary")
  expect title(tab) == "Dictionary" and tab.count(css(".book .entry")) == 30
  expect headings(tab).replace(" / ", " ") == "a ch h i ɨ k m n ñ ng p s sh t ts w y"
  expect under(tab, "a", part: ".entry")
    == "ai ouch!, a'i palm fibre, akari armoured catfish, a'u sloth"
  expect under(tab, "p", part: ".entry")
    == "patsa (p·a·t·s·a) footpath, patu duck, patsi pepper, pêru firefly"
  expect tab.texts(css(".book h2, .book h3"))[..3] == ["Dictionary", "How to find a word", "a"]
  expect tab.has_text(css(".guide"), "21 letters") and tab.has_text(css(".guide"), "‹ê› and ‹f›")
  expect ties(tab) == ["Nasal", "Tone", "Glottal", "Capitals"]
  expect tab.bounding_box(css(".masthead")).y == 0.0 and tab.is_focused(css("#book"))
  expect not tab.is_visible(css("#comparison")) and not tab.is_visible(css(".notice"))

  // The work is as it was left.
  tab.press("left")
  tab.click("Back to our work")
  expect first_words(tab, 9) == "patsa, patu, patsi" and tab.is_visible("Step 22 of 22")
  expect not tab.is_visible(css(".book")) and tab.is_focused("Dictionary")
}

test "a trial is left out of the book, with a notice, until it's agreed" {
  set_time_limit(120s)
  tab = open_book()
  before = tab.texts(css(".book"))
  tab.click("Back to our work")
  tab.click("Glottal stop: last letter")
  tab.click("Weigh first: tone marks")
  tab.click("Dictionary")
  expect tab.texts(css(".book")) == before and tab.has_text(css(".notice"), "left out")

  agree_to(tab, [])
  expect under(tab, "a") == "ai, akari, a'i, a'u" and under(tab, "m") == "mãru, marú, máru"
  expect not tab.is_visible(css(".notice"))
  expect tab.has_text(
    css(".guide"),
    "It counts as a letter, and comes after every letter of the alphabet.",
  )
  expect ties(tab) == ["Tone", "Nasal", "Capitals"]
  expect tab.texts(css(".example")) == ["mãru comes before marú", "ɨa comes before Ɨa"]
  expect tab.count(css(".guide li:nth-child(2) .example")) == 0
}

test "an example opens the stepper on its two entries" {
  set_time_limit(120s)
  tab = open_book()
  expect tab.texts(css(".example")) == [
    "máru comes before mãru",
    "marú comes before máru",
    "ai comes before a'i",
    "ɨa comes before Ɨa",
  ]

  tab.click(css(".guide li:first-child .example"))
  expect question(tab) == "Why máru comes before mãru" and tab.is_focused(css("#comparison"))
  expect narration(tab).ends_with("in the order of the nasal marks.")

  // Nothing is on trial, so the stepper isn't left where no break can be marked.
  tab.type("First word", "patsi")
  tab.press("escape")
  expect tab.is_enabled("Mark a break before s in the first word")
}

test "an example is stepped as agreed, though the trial turns it round" {
  set_time_limit(120s)
  tab = open_tab("/")
  tab.click("Weigh first: tone marks")
  tab.click("Dictionary")
  tab.type("Title", "Wasi yura")
  tab.click(css(".guide li:first-child .example"))
  expect question(tab) == "Why máru comes before mãru"
  expect tab.texts(css(".version[aria-pressed=true]")) == ["As agreed máru first, on nasal marks"]
}

test "a glottal sign that's in the alphabet heads its words, and breaks no tie" {
  set_time_limit(120s)
  tab = open_own_book("a i ’ k r u", "'aka\n’ira\nika\nkara")
  expect tab.texts(css(".entries section")) == ["i ika", "’ 'aka ’ira", "k kara"]
  expect ties(tab) == ["Nasal", "Tone", "Capitals"] and tab.count(css(".example")) == 0
}

const few_letters = "a ch e i k m r s t ts u"

test "a heading says if its character isn't in the alphabet" {
  set_time_limit(120s)
  words = "'aka ’ima Ãma ãka áma ama Chama cama ómi oka -re '"
  tab = open_own_book(few_letters, words.replace(" ", "\n"))
  expect headings(tab)
    == "Signs only / - / a / ch / i / c, not in the alphabet / o, not in the alphabet"
  expect under(tab, "a") == "'aka, ãka, ama, áma, Ãma"
  expect tab.texts(css(".jumps button")) == ["Signs only", "-", "a", "ch", "i", "c", "o"]

  agree_to(tab, ["Nasal marks: make new letters", "Glottal stop: first letter"])
  expect under(tab, "'") == "', 'aka, ’ima" and under(tab, "ã") == "ãka, Ãma"
}

test "entries that are spelled alike are numbered, and a break that matters is shown" {
  set_time_limit(120s)
  lines = "ma = hand\nmá = mother\nma = water\ntsa = leaf\nt|sa = path\na|ta = egg"
  tab = open_own_book(few_letters, lines)
  expect tab.texts(css(".entries section"))
    == ["a ata egg", "m ma1 hand ma2 water má mother", "t tsa1 (t·s·a) path", "ts tsa2 leaf"]
  expect tab.texts(css(".entries sub")) == ["1", "2", "1", "2"]
  agree_to(tab, ["Tone marks: ignored"])
  expect under(tab, "m", part: ".entry") == "ma1 hand, má mother, ma2 water"
}

test "of two letters that overlap, the book only shows the one that a break chose" {
  set_time_limit(120s)
  tab = open_tab("/")
  add_words(tab, "tsha = reed\nt|sha = ash")
  tab.click("Dictionary")
  expect under(tab, "t", part: ".entry") == "tsha1 (t·sh·a) ash, tuki toucan"
  expect under(tab, "ts", part: ".entry")
    == "tsãngá'i kingfisher, tsãngài to paddle upstream, tsha2 reed"
}

test "where both kinds of mark make letters, the book and its guide weigh the same kind first" {
  set_time_limit(120s)
  tab = open_own_book(ten_letters, "mã\nmá\nma\nme\nmã\u{301}")
  agree_to(tab, [
    "Nasal marks: make new letters",
    "Tone marks: make new letters",
    "Weigh first: tone marks",
  ])
  expect under(tab, "m") == "ma, mã, má, mã\u{301}, me"
  paragraphs = tab.texts(css(".guide p"))
  expect paragraphs[2].starts_with("The tone marks") and paragraphs[3].starts_with("The nasal mark")
  expect paragraphs[4]
    == "Among these new letters, tone marks count before nasal marks, so ‹ã› comes before ‹á›."
}

test "on a phone the book fits, and each heading can be jumped to" {
  set_time_limit(120s)
  words = List.filled_by(75, n => "{["a", "k", "u"][n % 3]}ma = {n}") + ["m".repeat(40)]
  tab = open_own_book(few_letters, words.join("\n"))
  tab.resize(360, 640)
  expect not tab.overflows_horizontally(css("html"))
  for name in ["u", "a", "k"] {
    tab.click("Go to {name}")
    (row, heading) = (tab.bounding_box(css(".jumps")), tab.bounding_box(css("h3", text: name)))
    expect row.y >= 0.0 and row.y + row.height <= heading.y and heading.y < 150.0
  }
}

test "starting again gives a book with the usual title and no words" {
  set_time_limit(120s)
  tab = open_book()
  tab.type("Title", "Wasi yura")
  tab.click("Start your own")
  tab.click("Start empty")
  tab.click("Cancel")
  tab.click("Dictionary")
  expect tab.is_visible("This dictionary has no words yet.") and tab.count(css(".jumps")) == 0
  expect title(tab) == "Dictionary"
}

test "the title is kept in the browser and in the file, and an older file has the usual one" {
  set_time_limit(120s)
  tab = open_book()
  tab.type("Title", "Wasi yura")
  expect title(tab) == "Wasi yura" and not tab.is_visible(css(".notice"))
  tab.reload()
  expect tab.count(css(".trial")) == 0
  tab.click("Dictionary")
  expect title(tab) == "Wasi yura"
  tab.click("Download")
  tab.click("All the work, to open later")

  other = open_tab("/", browser: "laptop")
  open_file(other, tab.downloads()[0].body)
  other.click("Dictionary")
  expect title(other) == "Wasi yura"
  open_file(other, untitled_file.bytes)
  expect title(other) == "Dictionary" and other.texts(css(".book .spelling")) == ["ts"]
}

test "a title is undone whole, and going back from a trial leaves it" {
  set_time_limit(120s)
  tab = open_tab("/")
  tab.click("Glottal stop: last letter")
  tab.click("Dictionary")
  tab.focus("Title")
  for key in ["a", "space", "i"] { tab.press(key) }

  tab.focus("Back to our work")
  tab.type("Title", "Yura")
  tab.click("Undo")
  expect title(tab) == "a i" and tab.value("Title") == "a i"
  tab.click("Undo")
  expect title(tab) == "Dictionary" and tab.is_visible(css(".notice"))
  tab.click("Redo")
  tab.click("Back to our work")
  tab.click("Go back to what was agreed")
  tab.click("Dictionary")
  expect title(tab) == "a i"
}

test "a title that's typed while another tab works loses none of that work" {
  set_time_limit(120s)
  tab = open_book()
  tab.type("Title", "Wasi")
  other = open_tab("/")
  other.click("Glottal stop: last letter")
  expect becomes_true(5s, () => tab.is_visible(css(".notice")))
  tab.type("Title", "Wasi yura")
  tab.click("Undo")
  expect title(tab) == "Wasi" and tab.is_visible(css(".notice")) and tab.is_disabled("Undo")
}

fn printout(tab: BrowserTab) -> List<Text> {
  tab.set_printing(true)
  expect tab.texts(css("body")) == tab.texts(css(".book")) and tab.texts(css("button")).is_empty()
  printed = tab.texts(css("body"))
  tab.set_printing(false)
  printed
}

test "only the book is printed, examples and all, and a trial changes none of it" {
  set_time_limit(120s)
  tab = open_book()
  before = printout(tab)
  expect before[0].contains("For example, máru comes before mãru.") and tab.title() == "Dictionary"
  tab.click("Back to our work")
  expect tab.title() == "Why This Word Comes First"
  tab.click("Glottal stop: last letter")
  tab.click("Weigh first: tone marks")
  tab.click("Declare f as a letter")
  tab.click("Dictionary")
  tab.click("Print")
  expect printout(tab) == before and tab.is_visible(css(".notice"))
}

test "the printed entries are in two columns, and no heading ends a column" {
  set_time_limit(120s)

  // Left alone, the heading u would just fit at the foot of the first column for some of these.
  count = each(4, 5, 6)
  words = List.filled_by(count, n => "a = {n}") + List.filled_by(8, n => "u = {n}")
  tab = open_own_book(few_letters, words.join("\n"))
  tab.set_printing(true)
  entries = tab.bounding_boxes(css(".book .entry"))
  expect Set.of(entries.map(box => box.x.to_int())).size == 2
  heading = tab.bounding_boxes(css(".entries h3"))[1]
  expect entries[count].x == heading.x and entries[count].y > heading.y
}

test "5,000 words are all printed, though the list is searched and filtered" {
  set_time_limit(10m)
  tab = open_tab("/")
  syllables = ["ka", "chi", "mu", "ñe", "ngo", "pɨ", "sha", "tsi", "wá", "yũ"]
  words =
    List.filled_by(5000, n => n.zero_pad(4).bytes.map(it => syllables[Int(it - '0')]).join(""))
  tab.click("Add words")
  tab.paste(css("#new-words"), words.join("\n"))
  tab.click(css("dialog .primary"))
  tab.type(css(".filters input"), "ka")
  tab.click(css(".filters .segmented button:last-child"))
  tab.click(css("#open-book"))
  tab.set_printing(true)

  printed = tab.texts(css(".entry .spelling"))
  found = Set.of(printed)
  expect printed.size == 5030 and words.all(word => found.has(word))
  expect tab.texts(css("#comparison, .toolbar, .jumps, .toast")).is_empty()

  // No box cuts the entries off.
  page = tab.bounding_box(css("html"))
  last = tab.bounding_box(css(".entries section:last-child .entry"))
  expect printed.last() == "yura" and last.y + last.height <= page.y + page.height + 1.0
}
