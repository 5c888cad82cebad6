// Finds the words to compare.
import text_search
import unicode

import ../rules/comparing { steps }
import ../rules/dictionary { Dictionary, Entry, Version }
import ../rules/glyphs { as_seen }
import ../rules/listing { Row }
import ../rules/notation { parse_word }
import ../rules/splitting { Word }
import ./walk { Walk }

const most_suggestions = 50

pub type Pick = listed(id: Int) | typed(text: Text)

// A typed word that is in the list stands for that entry, breaks and all. Otherwise the steps
// could put it somewhere that the list doesn't.
pub fn Pick.entry(self, entries: [Entry]) -> Entry? {
  // If the list has a word just as it was typed, that's how it is stepped.
  claim every entry in entries {
    if self is :typed(text) and entry.word(:trial) == parse_word(text) {
      result is some(found)
        and unicode.nfc(found.spelling) == unicode.nfc(entry.spelling)
        and found.trial_breaks == entry.trial_breaks
    }
  }

  match self {
    :listed(id) => entries.first_where(entry => entry.id == id)
    :typed(text) => {
      word = parse_word(text)
      wanted = as_seen(word.spelling)
      alike = entries.filter(entry => as_seen(entry.spelling) == wanted)
      if alike.first_where(entry => entry.trial_breaks == word.breaks) is some(same) { return same }
      if word.breaks.is_empty() { alike.first() } else { none }
    }
  }
}

pub fn Pick.word(self, entries: [Entry], version: Version) -> Word? {
  if @entry(entries) is some(entry) { return entry.word(version) }
  :typed(text) = self else return none
  word = parse_word(text)
  if word.spelling.is_empty() { none } else { word }
}

// The comparison that the page steps through, or none unless each side has a word.
pub fn walk_between(first: Pick, second: Pick, dictionary: Dictionary, version: Version) -> Walk? {
  claim match (first.word(dictionary.entries, version), second.word(dictionary.entries, version)) {
    (some(a), some(b)) => result == Walk(a, b, dictionary.convention(version))
    else => result is none
  }

  first_word = try first.word(dictionary.entries, version)
  second_word = try second.word(dictionary.entries, version)
  Walk(first_word, second_word, dictionary.convention(version))
}

pub fn suggestions(rows: [Row], typed: Str) -> List<Entry> {
  wanted = parse_word(typed).spelling
  var found = List<Entry>()
  for row in rows {
    if found.size == most_suggestions { break }
    if text_search.contains("{row.entry.spelling} {row.entry.meaning}", wanted) {
      found.push(row.entry)
    }
  }

  found
}

// The neighbours that take the most steps to tell apart make the best first example.
pub fn closest_pair(rows: [Row]) -> List<Pick> {
  if rows.size < 2 { return [:typed(""), :typed("")] }
  lengths = List.filled_by(
    rows.size - 1,
    at => steps(rows[at].reading.sort_key, rows[at + 1].reading.sort_key).size,
  )
  var best = 0
  for at, length in lengths {
    if length > lengths[best] { best = at }
  }

  [:listed(rows[best].entry.id), :listed(rows[best + 1].entry.id)]
}
