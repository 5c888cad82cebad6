import ../fixtures { dictionary_of }

test "a break is on trial until it's adopted or abandoned" {
  var dictionary = dictionary_of("tsat|sa")
  dictionary.toggle_break(0, 1)
  expect dictionary.is_on_trial() and dictionary.entries[0].trial_breaks == [1, 4]
  dictionary.abandon()
  expect dictionary == dictionary_of("tsat|sa")
  dictionary.toggle_break(0, 4)
  dictionary.adopt()
  expect dictionary == dictionary_of("tsatsa")
}

test "a title is never on trial, and a blank one is Dictionary" {
  (title, shown) = each(("", "Dictionary"), (" \u{a0}", "Dictionary"), (" Wasi yura ", "Wasi yura"))
  dictionary = Dictionary { ..dictionary_of("pa"), title }
  expect dictionary.shown_title() == shown and not dictionary.is_on_trial()
}
