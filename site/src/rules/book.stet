// The finished dictionary: every entry in the agreed order, under its heading.
import unicode

import ./alphabet { Alphabet }
import ./comparing { steps }
import ./dictionary { Dictionary, Entry }
import ./listing { Row, listing }
import ./splitting { Word, split }
import ./weighing { Pass, Reading, Weight, passes }

// An entry as the book has it. It has a number if another has the same spelling, and shows its
// letters if a break changes how it splits.
pub data Article { entry: Entry, reading: Frozen<Reading>, number: Int?, shows_letters: Bool }

// `opening` is the first weight that the pass for letters gives each of these words. It's none for
// the words in which that pass weighs nothing.
pub data Section { opening: Weight?, articles: List<Article> }

// The first two neighbours whom a pass decides.
pub data Example { pass: Pass, first: Article, second: Article }

pub data Book { alphabet: Alphabet, sections: List<Section>, examples: List<Example> }

pub fn book_of(dictionary: Dictionary) -> Book {
  alphabet = Alphabet(dictionary.agreed)
  articles = articles_of(listing(as_agreed(dictionary)), alphabet)
  Book {
    alphabet,
    sections: sections_of(articles),
    examples: examples_of(articles, passes(dictionary.agreed)),
  }
}

pub fn Book.has_article(self, test: fn(Article) -> Bool) -> Bool {
  @sections.any(section => section.articles.any(article => test(article)))
}

// The book is made from this, so nothing that's on trial can get into it.
fn as_agreed(dictionary: Dictionary) -> Dictionary {
  Dictionary {
    ..dictionary,
    entries: dictionary.entries.map(entry => Entry { ..entry, trial_breaks: entry.agreed_breaks }),
    trial: dictionary.agreed,
  }
}

fn articles_of(rows: [Row], alphabet: Alphabet) -> List<Article> {
  numbers = numbers_of(rows.map(row => unicode.nfc(row.entry.spelling)))
  List.filled_by(rows.size, at => Article {
    entry: rows[at].entry,
    reading: rows[at].reading,
    number: numbers[at],
    shows_letters: is_split_by_a_break(rows[at], alphabet),
  })
}

fn numbers_of(spellings: [Text]) -> List<Int?> {
  var counts = Map<Text, Int>(), turns = List<Int>()
  for spelling in spellings {
    turn = (counts.get(spelling) else 0) + 1
    counts[spelling] = turn
    turns.push(turn)
  }

  List.filled_by(spellings.size, at => if counts.get(spellings[at]) == 1 {
    none
  } else {
    some(turns[at])
  })
}

fn is_split_by_a_break(row: Row, alphabet: Alphabet) -> Bool {
  not row.entry.agreed_breaks.is_empty()
    and row.reading.pieces != split(Word { spelling: row.entry.spelling }, alphabet)
}

fn Article.opening(self) -> Weight? { (try @reading.sort_key.first()).first() }

fn sections_of(articles: [Article]) -> List<Section> {
  var sections = List<Section>()
  for article in articles {
    opening = article.opening()
    if sections.last() is some(last) and last.opening == opening {
      sections[sections.size - 1].articles.push(article)
    } else {
      sections.push(Section { opening, articles: [article] })
    }
  }

  sections
}

fn examples_of(articles: [Article], in_turn: [Pass]) -> List<Example> {
  var examples = List<Example>()
  for at in 1..articles.size {
    (first, second) = (articles[at - 1], articles[at])
    last = steps(first.reading.sort_key, second.reading.sort_key).last() else continue
    pass = in_turn[last.pass]
    if last.order == :tie or pass == :letters { continue }
    if not examples.any(it => it.pass == pass) { examples.push(Example { pass, first, second }) }
  }

  examples
}
