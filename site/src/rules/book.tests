import ../fixtures { dictionary_of, with_letters }

fn articles(dictionary: Dictionary) -> List<Article> {
  book_of(dictionary).sections.flat_map(section => section.articles)
}

test "a capital or an accent makes another spelling, but how the accent is stored doesn't" {
  lines = "má = 1\nMa\nma\nma\u{301} = 2\nmá = 3\nmà"
  found = articles(dictionary_of(lines, convention: with_letters("a m")))
  expect found.map(it => "{it.entry.spelling}{it.number else 0}")
    == ["ma0", "Ma0", "má1", "ma\u{301}2", "má3", "mà0"]
}

test "only a break that's agreed, and that changes the split, brings out a word's letters" {
  var dictionary = dictionary_of("a|tsa\nt|sa\ntsatsa", convention: with_letters("a s t ts"))
  dictionary.toggle_break(1, 1)
  dictionary.toggle_break(2, 1)
  expect articles(dictionary).map(it => (it.entry.id, it.shows_letters))
    == [(0, false), (1, true), (2, false)]
}
