// The files that a committee takes away, and brings back.
import json

import ./convention { Convention }
import ./declaring { declaration_of }
import ./dictionary { Dictionary, Entry }
import ./glyphs { glyphs_of }
import ./lines { Line, write_lines }
import ./listing { Row }

pub fn sorted_list_text(rows: [Row]) -> Text {
  write_lines(rows.map(row => Line { word: row.entry.word(:trial), meaning: row.entry.meaning }))
}

pub fn write_dictionary(dictionary: Dictionary) -> Text { json.encode(dictionary) }

// The browser may have the only copy, so nothing that can be decoded is refused.
pub fn read_saved(text: Str) -> Dictionary? {
  claim match (result, json.try_decode<Dictionary>(text)) {
    (some(kept), some(saved)) => kept.is_numbered() and is_same_work(kept, saved)
    (none, none) => true
    else => false
  }

  // Another tab may be holding an id, so those that are in order stay as they are.
  claim if json.try_decode<Dictionary>(text) is some(saved) and saved.is_numbered() {
    result == saved
  }

  dictionary = try json.try_decode<Dictionary>(text)
  var ceiling = dictionary.next_id
  for entry in reverse dictionary.entries {
    if entry.id >= ceiling { return renumbered(dictionary) }
    ceiling = entry.id
  }

  dictionary
}

// They differ at most in their ids.
pub spec fn is_same_work(a: Dictionary, b: Dictionary) -> Bool {
  a.agreed == b.agreed
    and a.trial == b.trial
    and a.title == b.title
    and a.entries.size == b.entries.size
    and every at, entry in a.entries { entry == Entry { ..b.entries[at], id: entry.id } }
}

// A file may have been edited by hand, so it's held to what the page's own forms would accept.
pub fn read_dictionary(text: Str) -> Dictionary? {
  claim if result is some(opened) {
    opened.is_numbered()
      and json.try_decode<Dictionary>(text) is some(saved)
      and is_same_work(opened, saved)
  }

  dictionary = try json.try_decode<Dictionary>(text)
  if not is_declarable(dictionary.agreed) or not is_declarable(dictionary.trial) { return none }
  if not dictionary.entries.all(is_enterable) { return none }

  renumbered(dictionary)
}

fn renumbered(take dictionary: Dictionary) -> Dictionary {
  for at in 0..dictionary.entries.size { dictionary.entries[at].id = at }

  dictionary.next_id = dictionary.entries.size
  dictionary
}

fn is_declarable(convention: Convention) -> Bool {
  declared = declaration_of(convention).applied_to(convention) catch _ { return false }
  declared == convention
}

fn is_enterable(entry: Entry) -> Bool {
  size = glyphs_of(entry.spelling).size
  size > 0 and (entry.agreed_breaks + entry.trial_breaks).all(at => 0 < at < size)
}
