// The files that a committee takes away, and brings back.
import json

import ./convention { Convention }
import ./declaring { declaration_of }
import ./dictionary { Dictionary, Entry }
import ./glyphs { glyphs_of }
import ./listing { Row }
import ./notation { Line, write_lines }

pub fn sorted_list_text(rows: [Row]) -> Text {
  write_lines(rows.map(row => Line { word: row.entry.word(:trial), meaning: row.entry.meaning }))
}

pub fn write_dictionary(dictionary: Dictionary) -> Text { json.encode(dictionary) }

// A file may have been edited by hand, so it's held to what the page's own forms would accept.
pub fn read_dictionary(text: Str) -> Dictionary? {
  claim if result is some(opened) { opened.is_numbered() }

  var dictionary = try json.try_decode<Dictionary>(text)
  if not is_declarable(dictionary.agreed) or not is_declarable(dictionary.trial) { return none }
  if not dictionary.entries.all(is_enterable) { return none }

  for at in 0..dictionary.entries.size { dictionary.entries[at].id = at }

  dictionary.next_id = dictionary.entries.size
  dictionary
}

fn is_declarable(convention: Convention) -> Bool {
  declared = declaration_of(convention).applied_to(convention) catch _ { return false }
  declared == convention
}

fn is_enterable(entry: Entry) -> Bool {
  size = glyphs_of(entry.spelling).size
  size > 0 and (entry.agreed_breaks + entry.trial_breaks).all(at => 0 < at < size)
}
