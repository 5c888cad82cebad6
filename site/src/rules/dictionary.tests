import ./notation { parse_lines }

fn dictionary_of(text: Str) -> Dictionary {
  var dictionary = Dictionary(Convention {})
  dictionary.add(parse_lines(text))
  dictionary
}

test "a list that's added twice isn't doubled, but a word can have two meanings" {
  var dictionary = dictionary_of("pa = sun\npa = sun")
  expect dictionary.add(parse_lines("pa = sun\npa = day")) == 1
  expect dictionary.entries.map(entry => "{entry.id} {entry.meaning}") == ["0 sun", "1 day"]
}

test "a word that's typed with a break isn't a repeat of one without" {
  expect dictionary_of("patsa\npat|sa").entries.map(entry => entry.trial_breaks) == [[], [3]]
  expect dictionary_of("pat|sa\npatsa").entries.map(entry => entry.trial_breaks) == [[3], []]
}

test "a list that's added again isn't doubled where its breaks have been changed" {
  var dictionary = dictionary_of("tsat|sa")
  dictionary.toggle_break(0, 1)
  expect dictionary.add(parse_lines("tsatsa\ntsat|sa\nt|sat|sa")) == 0
  expect dictionary.add(parse_lines("t|satsa")) == 1
}

test "a break is on trial until it's adopted or abandoned" {
  var dictionary = dictionary_of("tsat|sa")
  dictionary.toggle_break(0, 1)
  expect dictionary.is_on_trial() and dictionary.entries[0].trial_breaks == [1, 4]
  dictionary.abandon()
  expect dictionary == dictionary_of("tsat|sa")
  dictionary.toggle_break(0, 4)
  dictionary.adopt()
  expect dictionary == dictionary_of("tsatsa")
}

test "a new meaning leaves the agreed breaks, and a new spelling moves them" {
  var dictionary = dictionary_of("pat|sa")
  dictionary.rewrite(0, parse_lines("patsa = path")[0])
  expect dictionary.entries
    == [Entry { id: 0, spelling: "patsa", meaning: "path", agreed_breaks: [3] }]
  dictionary.rewrite(0, parse_lines("t|sa")[0])
  expect dictionary == dictionary_of("t|sa")
}

test "correcting a word doesn't settle the trial of its break" {
  (agreed, corrected, wanted) = each(("patsa", "pat|sá", "patsá"), ("pat|sa", "patsá", "pat|sá"))
  var dictionary = dictionary_of(agreed)
  dictionary.toggle_break(0, 3)
  dictionary.rewrite(0, parse_lines(corrected)[0])
  dictionary.abandon()
  expect dictionary.entries == dictionary_of(wanted).entries
}

fn with_ts(head: u8, has_break: Bool, tail: u8) -> Text {
  ends: List<Text> = ["", "pa", "Pá", "a\u{303}'i", "wasi yura "]
  "{ends[head % 5]}{if has_break { "t|s" } else { "ts" }}{ends[tail % 5]}"
}

test "however the rest of a word is corrected, its break stays agreed or not as it was" (
  before: (u8, u8),
  after: (u8, u8),
  is_agreed: Bool,
  is_tried: Bool,
  is_typed: Bool,
) {
  var dictionary = dictionary_of(with_ts(before.0, is_agreed, before.1))
  dictionary.rewrite(0, parse_lines(with_ts(before.0, is_tried, before.1))[0])
  dictionary.rewrite(0, parse_lines(with_ts(after.0, is_typed, after.1))[0])
  dictionary.abandon()
  expect dictionary.entries == dictionary_of(with_ts(after.0, is_agreed, after.1)).entries
}

test "a title is never on trial, and a blank one is Dictionary" {
  (title, shown) = each(("", "Dictionary"), (" \u{a0}", "Dictionary"), (" Wasi yura ", "Wasi yura"))
  dictionary = Dictionary { ..dictionary_of("pa"), title }
  expect dictionary.shown_title() == shown and not dictionary.is_on_trial()
}
