// The finished dictionary: every entry in the agreed order, under its heading.
import ./alphabet { Alphabet }
import ./dictionary { Dictionary, Entry }
import ./listing { Row, listing }
import ./weighing { Reading, Weight }

// An entry as the book has it.
pub data Article { entry: Entry, reading: Frozen<Reading> }

// `opening` is the first weight that the pass for letters gives each of these words. It's none for
// the words in which that pass weighs nothing.
pub data Section { opening: Weight?, articles: List<Article> }

pub data Book { alphabet: Alphabet, sections: List<Section> }

pub fn book_of(dictionary: Dictionary) -> Book {
  articles = articles_of(listing(as_agreed(dictionary)))
  Book { alphabet: Alphabet(dictionary.agreed), sections: sections_of(articles) }
}

// The book is made from this, so nothing that's on trial can get into it.
fn as_agreed(dictionary: Dictionary) -> Dictionary {
  Dictionary {
    ..dictionary,
    entries: dictionary.entries.map(entry => Entry { ..entry, trial_breaks: entry.agreed_breaks }),
    trial: dictionary.agreed,
  }
}

fn articles_of(rows: [Row]) -> List<Article> {
  rows.map(row => Article { entry: row.entry, reading: row.reading })
}

fn Article.opening(self) -> Weight? { (try @reading.sort_key.first()).first() }

fn sections_of(articles: [Article]) -> List<Section> {
  var sections = List<Section>()
  for article in articles {
    opening = article.opening()
    if sections.last() is some(last) and last.opening == opening {
      sections[sections.size - 1].articles.push(article)
    } else {
      sections.push(Section { opening, articles: [article] })
    }
  }

  sections
}
