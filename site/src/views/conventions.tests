import test_tabs { BrowserTab, css, open_tab }

import ../looking { first_words, narration, question }

with test_tabs

test "the choices that would turn a pair round are offered, and do so" {
  set_time_limit(120s)
  tab = open_tab("/")
  expect tab.texts(css(".turning button")) == ["Glottal stop: last letter", "Tone marks: ignored"]
  tab.click("Back")
  tab.click("Try Glottal stop: last letter")
  expect question(tab) == "Why tsãngài comes before tsãngá'i"
  expect narration(tab).ends_with("since the glottal stop is the last letter.")
  expect first_words(tab, 4) == "ai, akari, a'i, a'u"
}

test "each choice is made separately, and is still there after a reload" {
  set_time_limit(120s)
  tab = open_tab("/")
  for topic in Topic.all { tab.click("{topic.title}: {topic.choices()[1].label()}") }

  tab.click("Tone marks: ignored")
  tab.reload()
  expect tab.texts(css(".topics [aria-pressed=true]")) == [
    "last letter",
    "make new letters",
    "ignored",
    "tone marks",
    "from the end",
    "before small letters",
    "ignored",
    "by their letters",
  ]
  expect tab.count(css(".topics .badge")) == 8
  expect first_words(tab, 10) == "ai, akari, a'i, a'u, chɨri, heti, hẽta, iwa, Ɨa, ɨa"
}

fn offered(tab: BrowserTab) -> List<Text> { tab.texts(css(".turning button")) }

test "during a trial, choices are only offered under On trial" {
  set_time_limit(120s)
  tab = open_tab("/")
  tab.click("Why máru is after marú")
  expect offered(tab) == ["Tone marks: ignored", "Read marks: from the end"]
  tab.click("Tone marks: make new letters")
  expect offered(tab) == ["Tone marks: ignored"]
  tab.click(css("strong", text: "As agreed"))
  expect offered(tab).is_empty() and not tab.has_text(css("#comparison"), "would change")
  tab.click("Go back to what was agreed")
  expect offered(tab) == ["Tone marks: ignored", "Read marks: from the end"]
  expect tab.has_text(css("#comparison"), "would change")
}

test "whatever is on trial and whichever way it's shown, each offer changes the pair's outcome" {
  set_time_limit(5m)
  (tried, pair) = each(
    ("Tone marks: make new letters", "Why máru is after marú"),
    ("Read marks: from the end", "Why máru is after marú"),
    ("Glottal stop: first letter", "Why a'i is after ai"),
    ("Capitals: before small letters", "Why Ɨa is after ɨa"),
  )

  tab = open_tab("/")
  tab.click(pair)
  tab.click(tried)
  var pressed = 0
  for version in ["As agreed", "On trial"] {
    tab.click(css("strong", text: version))
    outcome = question(tab)
    for choice in offered(tab) {
      tab.click("Try {choice}")
      pressed += 1

      // The trial ends if this was the agreed choice.
      if tab.count(css(".version")) > 0 { tab.click(css("strong", text: version)) }
      expect question(tab) != outcome
      tab.click("Undo")
      tab.click(css("strong", text: version))
    }
  }

  expect pressed > 0
}
