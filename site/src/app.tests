import test_tabs { BrowserTab, css, open_tab, role }

import ./looking { first_words, narration, open_own, question, ten_letters }
import ./rules/archive { write_dictionary }
import ./rules/sample { sample }

with test_tabs

test "the example in README.md runs as it's shown" {
  set_time_limit(120s)
  lines = "tsama = leaf\ntuka = bird\nmaku = river\nmáka = fish\nmaka = hand"
  tab = open_own("a i k m t ts u", lines)
  expect first_words(tab, 9) == "maka, máka, maku, tuka, tsama"
  tab.click("Tone marks: make new letters")
  expect tab.is_visible("2 words move") and first_words(tab, 9) == "maka, maku, máka, tuka, tsama"
  tab.click("Why máka is now after maku")
  expect narration(tab)
    == "‹a› (letter 1) comes before ‹á› (letter 1 + acute), "
      + "since these marks make a letter of their own."
  tab.click("Go back to what was agreed")
  expect first_words(tab, 9) == "maka, máka, maku, tuka, tsama"
}

test "on a phone, the deciding letter of a long word is in sight" {
  set_time_limit(120s)
  tab = open_tab("/")
  tab.resize(360, 800)
  tab.type("First word", "wasiyuranamipatumarutukishapia")
  tab.type("Second word", "wasiyuranamipatumarutukishapiu")
  deciding = tab.bounding_box(css(".column.deciding"))
  expect deciding.x >= 0.0 and deciding.x + deciding.width <= 360.0
  tab.press("escape")
  tab.click("Glottal stop: last letter")
  expect not tab.overflows_horizontally(css("html"))

  tab.click("Why akari is now before a'i")
  expect 0.0 <= tab.bounding_box(css("#comparison h2")).y < 400.0
}

test "wherever a long word is written out, it stays inside its box" {
  set_time_limit(120s)
  long = "kamarisuwaye".repeat(6)
  tab = open_own(ten_letters, "{long}\n{long}a\n{long}á\n{long}'a")
  tab.resize(each(1280, 390), 800)
  tab.click("Glottal stop: first letter")
  tab.click("Why {long} is before {long}'a")
  for box in ["html", "#comparison h2", ".narration", ".version", ".words td"] {
    expect not tab.overflows_horizontally(css(box))
  }

  tab.click("Dictionary")
  for box in ["html", ".guide li", ".entries .entry"] {
    expect not tab.overflows_horizontally(css(box))
  }

  tab.click("Back to our work")
  tab.type("First word", "kama")
  for option in tab.bounding_boxes(role(:option)) {
    expect option.x >= 0.0 and option.x + option.width <= tab.bounding_box(css("html")).width
  }

  expect not tab.overflows_horizontally(role(:option))
}

// `words` each have one line if they're lower than `limit`.
fn expect_one_line(tab: BrowserTab, words: Str, limit: F64) {
  expect tab.bounding_boxes(css(words)).all(word => word.height < limit)
}

test "however wide the screen, no word in a sentence is parted at its hyphens" {
  set_time_limit(5m)
  tab = open_own(ten_letters, "-kamarisuwa\n-kamarisuwa-\nkamarisuwa-\n-marisu\n-ma")
  tab.click("Affixes: by their letters")
  tab.click("Agree to this")
  tab.click("Why -kamarisuwa- is after -kamarisuwa")
  expect_one_line(tab, ".why .whole", 25.0)
  for width in 320..=480 by 20 {
    tab.resize(width, 800)
    expect_one_line(tab, "#comparison h2 bdi", 40.0)
    expect_one_line(tab, ".narration .whole", 30.0)
  }

  tab.click("Dictionary")
  for width in 320..=480 by 20 {
    tab.resize(width, 800)
    expect_one_line(tab, ".example .spelling", 35.0)
  }
}

test "moving a letter by the arrow keys doesn't step the comparison" {
  set_time_limit(120s)
  tab = open_tab("/")
  tab.press_in(css(".letters li:nth-child(2) button"), "space")
  tab.press("left")
  tab.press("space")
  expect tab.texts(css(".letter"))[..2] == ["ch", "a"]
  expect tab.is_visible("Step 22 of 22")
}

test "nothing that's pressed at random breaks the page" {
  set_time_limit(120s)
  tab = open_tab("/")
  tab.run_random_steps(80)
}

test "saved work that can't be read is owned up to" {
  set_time_limit(120s)
  tab = open_tab("/")
  tab.store(:unsent, "dictionary", "[")
  tab.reload()
  expect tab.has_text(css(".alert"), "couldn't be read") and tab.is_visible("invented sample")
}

test "saved work whose ids clash still links each word to its own comparison" {
  set_time_limit(120s)
  tab = open_tab("/")
  tab.store(:unsent, "dictionary", write_dictionary(sample()).replace(`"id":3,`, `"id":2,`))
  tab.reload()
  tab.click("Why ai is before a'i")
  expect question(tab) == "Why ai comes before a'i" and tab.count(css(".alert")) == 0
}

test "whatever has been typed in any form, the page asks before it's lost" {
  set_time_limit(5m)
  (opener, field) = each(
    ("Add words", css("#new-words")),
    ("Edit ai", css("#spelling")),
    ("Edit ai", "Meaning"),
    ("Edit letters and marks", css("#letters")),
    ("Edit letters and marks", css("#glottal-signs")),
  )

  // A form that has nothing to lose just closes.
  tab = open_tab("/")
  tab.click(opener)
  tab.press("escape")
  expect not tab.is_visible(field)

  tab.click(opener)
  tab.type(field, "x")
  tab.reload()
  expect tab.browser_messages() == ["Leave site?"]

  tab.click(opener)
  tab.type(field, "x")
  tab.press("escape")
  tab.click("Keep typing")
  expect tab.value(field) == "x"
  tab.press("escape")
  tab.click("Discard")
  expect not tab.is_visible(field)
}

test "the page asks before it's left just when its work couldn't be saved" {
  set_time_limit(120s)
  is_full = each(false, true)
  tab = open_tab("/")
  tab.set_storage_full(is_full)
  tab.click("Glottal stop: first letter")
  tab.reload()
  expect tab.browser_messages().has("Leave site?") == is_full
}
