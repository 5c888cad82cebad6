// The finished dictionary: every entry in the agreed order, under its heading.
import unicode

import ./alphabet { Alphabet }
import ./comparing { steps }
import ./dictionary { Dictionary, Entry }
import ./glyphs { as_seen }
import ./listing { Row, listing, may_precede, reading_of }
import ./splitting { Word, split }
import ./weighing { Pass, Reading, Weight, passes }

// An entry as the book has it. It has a number if another has the same spelling, and shows its
// letters if a break changes how it splits.
pub data Article { entry: Entry, reading: Frozen<Reading>, number: Int?, shows_letters: Bool }

// `opening` is the first weight that the pass for letters gives each of these words. It's none for
// the words in which that pass weighs nothing.
pub data Section { opening: Weight?, articles: List<Article> }

// The first two neighbours whom a pass decides.
pub data Example { pass: Pass, first: Article, second: Article }

pub data Book { alphabet: Alphabet, sections: List<Section>, examples: List<Example> }

pub spec fn in_order(sections: [Section]) -> [Article] {
  sections.flat_map(section => section.articles)
}

pub fn book_of(dictionary: Dictionary) -> Book {
  spec listed = in_order(result.sections)

  // Every entry is there once, as the agreed convention reads it, and in the order of their keys.
  claim is_permutation(listed.map(it => it.entry), dictionary.entries.map(without_trial))
  claim every it in listed {
    it.reading.value == reading_of(it.entry, dictionary, :agreed)
  }

  claim every later, it in listed {
    every earlier in 0..later {
      may_precede(listed[earlier].entry, it.entry, dictionary, :agreed)
    }
  }

  claim are_headed(result.sections) and are_numbered(listed)
  claim are_examples(result.examples, listed, passes(dictionary.agreed))

  alphabet = Alphabet(dictionary.agreed)
  articles = articles_of(listing(as_agreed(dictionary)), alphabet)
  Book {
    alphabet,
    sections: sections_of(articles),
    examples: examples_of(articles, passes(dictionary.agreed)),
  }
}

pub fn Book.has_article(self, test: fn(Article) -> Bool) -> Bool {
  @sections.any(section => section.articles.any(article => test(article)))
}

// The book is made from this, so nothing that's on trial can get into it.
fn as_agreed(dictionary: Dictionary) -> Dictionary {
  claim result.is_numbered() == dictionary.is_numbered()

  Dictionary {
    ..dictionary,
    entries: dictionary.entries.map(without_trial),
    trial: dictionary.agreed,
  }
}

pub fn without_trial(entry: Entry) -> Entry { Entry { ..entry, trial_breaks: entry.agreed_breaks } }

// Whatever convention and breaks are on trial, the book is the same.
pub proof fn trial_changes_nothing(a: Dictionary, b: Dictionary) {
  require a.agreed == b.agreed and a.next_id == b.next_id and a.title == b.title
  require a.entries.size == b.entries.size
  require every at, entry in a.entries {
    entry == Entry { ..b.entries[at], trial_breaks: entry.trial_breaks }
  }

  claim if book_of(a) returns one and book_of(b) returns other { one == other }

  // Both books are made from the same entries.
  prove a.entries.map(without_trial) == b.entries.map(without_trial)
}

// An entry's number is its turn among those with its spelling. One that has no like has none.
pub spec fn are_numbered(articles: [Article]) -> Bool {
  spellings = articles.map(it => unicode.nfc(it.entry.spelling))
  every at, it in articles { is_due_number(it.number, spellings, at) }
}

pub spec fn is_due_number(number: Int?, spellings: [Text], at: Int) -> Bool {
  alike = spellings.count(other => other == spellings[at])
  match number {
    none => alike == 1
    some(turn) => alike != 1 and turn == spellings[..at].count(other => other == spellings[at]) + 1
  }
}

// No section is empty, each word is in the section for its opening, and no opening has two.
pub spec fn are_headed(sections: [Section]) -> Bool {
  every at, section in sections {
    section.articles.size > 0
      and (every it in section.articles { opens_with(it, section.opening) })
      and every earlier in 0..at { sections[earlier].opening != section.opening }
  }
}

pub spec fn opens_with(article: Article, opening: Weight?) -> Bool {
  key = article.reading.sort_key
  match opening {
    some(weight) => key.size > 0 and key[0].size > 0 and key[0][0] == weight
    none => key.size == 0 or key[0].size == 0
  }
}

// Every pass before this one ties, and this one puts `first` first.
pub spec fn is_decided_by(pass: Int, first: Article, second: Article) -> Bool {
  (a, b) = (first.reading.sort_key, second.reading.sort_key)
  0 <= pass < a.size
    and pass < b.size
    and a[pass] < b[pass]
    and every earlier in 0..pass { a[earlier] == b[earlier] }
}

// Each example is of two neighbours whom its pass decides.
pub spec fn are_examples(examples: [Example], articles: [Article], in_turn: [Pass]) -> Bool {
  every example in examples {
    example.pass != :letters
      and (any at in 1..articles.size {
        example.first == articles[at - 1] and example.second == articles[at]
      })
      and any turn, pass in in_turn {
        pass == example.pass and is_decided_by(turn, example.first, example.second)
      }
  }
}

fn articles_of(rows: [Row], alphabet: Alphabet) -> List<Article> {
  claim result.size == rows.size and are_numbered(result)
  claim every at, row in rows {
    result[at].entry == row.entry and result[at].reading == row.reading
  }

  spellings = rows.map(row => as_seen(row.entry.spelling))
  numbers = numbers_of(spellings)
  articles = List.filled_by(rows.size, at => Article {
    entry: rows[at].entry,
    reading: rows[at].reading,
    number: numbers[at],
    shows_letters: is_split_by_a_break(rows[at], alphabet),
  })

  prove articles.map(it => unicode.nfc(it.entry.spelling)) == spellings
  articles
}

fn numbers_of(spellings: [Text]) -> List<Int?> {
  claim result.size == spellings.size
  claim every at, number in result { is_due_number(number, spellings, at) }

  var counts = Map<Text, Int>(), turns = List<Int>()
  for done, spelling in spellings {
    invariant turns.size == done
    invariant every text: Text {
      (counts.get(text) else 0) == spellings[..done].count(other => other == text)
    }

    invariant every at, turn in turns {
      turn == spellings[..at].count(other => other == spellings[at]) + 1
    }

    turn = (counts.get(spelling) else 0) + 1
    counts[spelling] = turn
    turns.push(turn)
  }

  List.filled_by(spellings.size, at => if counts.get(spellings[at]) == 1 {
    none
  } else {
    some(turns[at])
  })
}

fn is_split_by_a_break(row: Row, alphabet: Alphabet) -> Bool {
  not row.entry.agreed_breaks.is_empty()
    and row.reading.pieces != split(Word { spelling: row.entry.spelling }, alphabet)
}

fn Article.opening(self) -> Weight? { (try @reading.sort_key.first()).first() }

pub spec fn are_sorted(articles: [Article]) -> Bool {
  every later, it in articles {
    every earlier in 0..later { not it.reading.sort_key < articles[earlier].reading.sort_key }
  }
}

spec fn is_lighter(a: Weight?, b: Weight?) -> Bool {
  match (a, b) {
    (_, none) => false
    (none, some(_)) => true
    (some(one), some(other)) => one < other
  }
}

fn sections_of(articles: [Article]) -> List<Section> {
  proved require are_sorted(articles)
  claim in_order(result) == articles and are_headed(result)

  var sections = List<Section>()
  for done, article in articles {
    invariant in_order(sections) == articles[..done] and are_headed(sections)
    invariant sections.is_empty() == (done == 0)
    invariant if sections.last() is some(last) { opens_with(articles[done - 1], last.opening) }
    invariant every at in 0..sections.size - 1 {
      is_lighter(sections[at].opening, sections[sections.size - 1].opening)
    }

    opening = article.opening()
    if sections.last() is some(last) and last.opening == opening {
      sections[sections.size - 1].articles.push(article)
    } else {
      sections.push(Section { opening, articles: [article] })
    }
  }

  sections
}

fn examples_of(articles: [Article], in_turn: [Pass]) -> List<Example> {
  proved require are_sorted(articles)
  claim are_examples(result, articles, in_turn)

  var examples = List<Example>()
  for at in 1..articles.size {
    (first, second) = (articles[at - 1], articles[at])
    last = steps(first.reading.sort_key, second.reading.sort_key).last() else continue
    pass = in_turn[last.pass]
    if last.order == :tie or pass == :letters { continue }
    if not examples.any(it => it.pass == pass) { examples.push(Example { pass, first, second }) }
  }

  examples
}
