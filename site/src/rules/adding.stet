// Adds a list's words to a dictionary, and leaves out those that it already has.
import unicode

import ./dictionary { Dictionary, Entry, entry_of }
import ./glyphs { as_seen }
import ./lines { Line }
import ./splitting { Word }

pub spec fn covers(entry: Entry, line: Line) -> Bool {
  breaks = line.word.breaks
  unicode.nfc(entry.spelling) == unicode.nfc(line.word.spelling)
    and unicode.nfc(entry.meaning) == unicode.nfc(line.meaning)
    and (breaks.is_empty() or entry.agreed_breaks == breaks or entry.trial_breaks == breaks)
}

// `line` repeats none of these, of which the first `old_size` were there before its list. One list
// may have a word both with and without a break.
pub spec fn is_new(line: Line, entries: [Entry], old_size: Int) -> Bool {
  every at, entry in entries {
    not covers(entry, line) or (at >= old_size and entry.agreed_breaks != line.word.breaks)
  }
}

// Returns how many were added. A line that repeats an entry or an earlier line is left out.
pub fn add_lines(edit dictionary: Dictionary, lines: [Line]) -> ignorable Int {
  // Afterwards every line's word is there with its meaning and any breaks that it marks, and so is
  // all that was there before.
  claim every line in lines {
    any entry in dictionary.entries { covers(entry, line) }
  }

  // What's added is a line just as it was typed, and no repeat, however its accents are stored.
  spec old_size = (old dictionary.entries).size
  claim every at in old_size..dictionary.entries.size {
    any line in lines {
      dictionary.entries[at] == entry_of(dictionary.entries[at].id, line)
        and is_new(line, dictionary.entries[..at], old_size)
    }
  }

  claim (old dictionary.entries).is_prefix_of(dictionary.entries)
    and result == dictionary.entries.size - old_size
  claim dictionary.agreed == old dictionary.agreed
    and dictionary.trial == old dictionary.trial
    and dictionary.title == old dictionary.title
  claim if (old dictionary).is_numbered() { dictionary.is_numbered() }

  var known = Set.of(dictionary.entries.flat_map(repeats_of))
  var added = 0
  for line in lines {
    invariant every it in lines {
      if repeat_key(it) returns its_key {
        known.has(its_key) != is_new(it, dictionary.entries, old_size)
      }
    }

    invariant every at in old_size..dictionary.entries.size {
      any it in lines {
        dictionary.entries[at] == entry_of(dictionary.entries[at].id, it)
          and is_new(it, dictionary.entries[..at], old_size)
      }
    }

    wanted = repeat_key(line)
    if known.has(wanted) { continue }
    known.add(wanted)
    dictionary.entries.push(entry_of(dictionary.next_id, line))
    dictionary.next_id += 1
    added += 1
  }

  added
}

// A line with no bars is a repeat too, so a list can be pasted again after breaks were marked here.
fn repeats_of(entry: Entry) -> List<Line> {
  claim every line: Line {
    if repeat_key(line) returns wanted { result.has(wanted) == covers(entry, line) }
  }

  bare = repeat_key(Line { word: Word { spelling: entry.spelling }, meaning: entry.meaning })
  [
    Line { word: Word { ..bare.word, breaks: entry.agreed_breaks }, meaning: bare.meaning },
    Line { word: Word { ..bare.word, breaks: entry.trial_breaks }, meaning: bare.meaning },
    bare,
  ]
}

// This is only for comparing. What's added is the line as it was typed.
fn repeat_key(line: Line) -> Line {
  Line {
    word: Word { spelling: as_seen(line.word.spelling), breaks: line.word.breaks },
    meaning: as_seen(line.meaning),
  }
}
