// A committee's work: its words, the convention that it has agreed, and the one that it's trying.
import json { Json }
import unicode

import ./convention { Convention }
import ./glyphs { bases_of }
import ./notation { Line }
import ./splitting { Word }

pub const usual_title = "Dictionary"

pub type Version = agreed | trial

// Marking a break can move a word, so breaks are tried and then agreed, like the convention.
pub data Entry {
  id: Int,
  spelling: Text,
  meaning: Text = "",
  agreed_breaks: List<Int> = [],
  trial_breaks: List<Int> = [],
}

pub Entry is Json

pub fn Entry.word(self, version: Version) -> Word {
  claim result.spelling == @spelling
  claim result.breaks == match version {
    :agreed => @agreed_breaks
    :trial => @trial_breaks
  }

  Word {
    spelling: @spelling,
    breaks: if version == :agreed { @agreed_breaks } else { @trial_breaks },
  }
}

pub spec fn Entry.covers(self, line: Line) -> Bool {
  breaks = line.word.breaks
  @spelling == line.word.spelling
    and @meaning == line.meaning
    and (breaks.is_empty() or @agreed_breaks == breaks or @trial_breaks == breaks)
}

fn entry_of(id: Int, line: Line) -> Entry {
  Entry {
    id,
    spelling: line.word.spelling,
    meaning: line.meaning,
    agreed_breaks: line.word.breaks,
    trial_breaks: line.word.breaks,
  }
}

// The entries are in the order that they were entered, which is also that of their ids.
pub data Dictionary {
  entries: List<Entry>,
  agreed: Convention,
  trial: Convention,
  next_id: Int,
  // This is as it was typed, so it may be blank.
  title: Text = "",
}

pub Dictionary is Json

// A link names an entry by its id, so no two may share one. Only claims call this.
pub fn Dictionary.is_numbered(self) -> Bool {
  every later, entry in @entries {
    entry.id < @next_id and every earlier in 0..later { @entries[earlier].id < entry.id }
  }
}

pub spec fn Dictionary.texts(self) -> [(Int, Text, Text)] {
  @entries.map(entry => (entry.id, entry.spelling, entry.meaning))
}

pub spec fn Dictionary.breaks(self, version: Version) -> [List<Int>] {
  @entries.map(entry => if version == :agreed { entry.agreed_breaks } else { entry.trial_breaks })
}

pub spec fn Dictionary.has_only_changed(self, id: Int, before: Dictionary) -> Bool {
  @agreed == before.agreed
    and @trial == before.trial
    and @title == before.title
    and @entries.size == before.entries.size
    and every at, entry in before.entries {
      if entry.id == id { @entries[at].id == id } else { @entries[at] == entry }
    }
}

pub fn Dictionary.new(convention: Convention) -> Dictionary {
  claim result.is_numbered() and not result.is_on_trial()
  claim result.agreed == convention and result.entries.is_empty()

  Dictionary { entries: [], agreed: convention, trial: convention, next_id: 0 }
}

pub fn Dictionary.convention(self, version: Version) -> Convention {
  claim result == match version {
    :agreed => @agreed
    :trial => @trial
  }

  if version == :agreed { @agreed } else { @trial }
}

pub fn Dictionary.shown_title(self) -> Text {
  trimmed = unicode.trim(@title)
  if trimmed.is_empty() { usual_title } else { trimmed }
}

pub fn Dictionary.is_on_trial(self) -> Bool {
  @agreed != @trial or @entries.any(entry => entry.agreed_breaks != entry.trial_breaks)
}

// The first alphabet has nothing to be tried against, so it's agreed at once.
pub fn Dictionary.propose(edit self, convention: Convention) {
  claim @trial == convention and @texts() == (old self).texts() and @title == old @title
  claim if (old @agreed).letters.is_empty() {
    not @is_on_trial() and @breaks(:trial) == (old self).breaks(:trial)
  } else {
    self == Dictionary { ..old self, trial: convention }
  }

  claim if (old self).is_numbered() { @is_numbered() }

  @trial = convention
  if @agreed.letters.is_empty() { @adopt() }
}

pub fn Dictionary.adopt(edit self) {
  // What was on trial becomes what's agreed, and no word is lost.
  claim not @is_on_trial() and @texts() == (old self).texts() and @title == old @title
  claim @agreed == old @trial and @breaks(:agreed) == (old self).breaks(:trial)
  claim if (old self).is_numbered() { @is_numbered() }

  @agreed = @trial
  for edit entry in @entries { entry.agreed_breaks = entry.trial_breaks }
}

pub fn Dictionary.abandon(edit self) {
  // What was agreed comes back exactly, and no word is lost.
  claim not @is_on_trial() and @texts() == (old self).texts() and @title == old @title
  claim @trial == old @agreed and @breaks(:trial) == (old self).breaks(:agreed)
  claim if (old self).is_numbered() { @is_numbered() }

  @trial = @agreed
  for edit entry in @entries { entry.trial_breaks = entry.agreed_breaks }
}

// Returns how many were added. A line that repeats an entry or an earlier line is left out.
pub fn Dictionary.add(edit self, lines: [Line]) -> ignorable Int {
  // Afterwards every line's word is there with its meaning and any breaks that it marks, and so is
  // all that was there before.
  claim every line in lines {
    any entry in @entries { entry.covers(line) }
  }

  claim (old @entries).is_prefix_of(@entries) and result == @entries.size - (old @entries).size
  claim @agreed == old @agreed and @trial == old @trial and @title == old @title
  claim if (old self).is_numbered() { @is_numbered() }

  var known = Set.of(@entries.flat_map(repeats_of))
  var added = 0
  for line in lines {
    if known.has(line) { continue }
    known.add(line)
    @entries.push(entry_of(@next_id, line))
    @next_id += 1
    added += 1
  }

  added
}

// A line with no bars is a repeat too, so a list can be pasted again after breaks were marked here.
fn repeats_of(entry: Entry) -> List<Line> {
  [
    Line { word: entry.word(:agreed), meaning: entry.meaning },
    Line { word: entry.word(:trial), meaning: entry.meaning },
    Line { word: Word { spelling: entry.spelling }, meaning: entry.meaning },
  ]
}

pub fn Dictionary.rewrite(edit self, id: Int, line: Line) {
  claim @has_only_changed(id, old self)
  claim every entry in @entries {
    if (old self).is_numbered() and entry.id == id {
      entry.word(:trial) == line.word and entry.meaning == line.meaning
    }
  }

  // An edit never adds to the breaks that are agreed. Whatever bars are typed, it can only shift
  // them if it changes more than accents and capitals.
  claim every at, entry in old @entries {
    @entries[at].agreed_breaks.size <= entry.agreed_breaks.size
      and (bases_of(@entries[at].spelling) != bases_of(entry.spelling)
        or @entries[at].agreed_breaks == entry.agreed_breaks)
  }

  claim if (old self).is_numbered() { @is_numbered() }

  edit entry = @entries.first_where(it => it.id == id) else return
  entry = Entry { ..entry_of(id, line), agreed_breaks: entry.agreed_breaks_in(line.word) }
}

// Where the agreed breaks fall once the entry is rewritten as `word`.
fn Entry.agreed_breaks_in(self, word: Word) -> List<Int> {
  if word.spelling == @spelling { return @agreed_breaks }

  // The form showed just the agreed bars, and they have moved with the text around them.
  if @trial_breaks == @agreed_breaks and word.breaks.size == @agreed_breaks.size {
    return word.breaks
  }

  // Otherwise each goes to the nearest place between the same two characters, if there is one.
  (before, after) = (seams(@spelling), seams(word.spelling))
  var moved = List<Int>()
  for at in @agreed_breaks {
    alike = after.keys().filter(place => after.get(place) == before.get(at))
    nearest = alike.min_by(place => (place - at).abs()) else continue
    if not moved.has(nearest) { moved.push(nearest) }
  }

  moved.sorted()
}

// The bases on either side of each place where a break could fall.
fn seams(spelling: Str) -> Map<Int, (Char, Char)> {
  bases = bases_of(spelling)
  var found = Map<Int, (Char, Char)>()
  for at in 1..bases.size { found[at] = (bases[at - 1], bases[at]) }

  found
}

pub fn Dictionary.remove(edit self, id: Int) {
  claim @entries == (old @entries).filter(entry => entry.id != id)
  claim @agreed == old @agreed and @trial == old @trial and @title == old @title
  claim if (old self).is_numbered() { @is_numbered() }

  @entries.retain(entry => entry.id != id)
}

pub fn Dictionary.toggle_break(edit self, id: Int, at: Int) {
  // A break belongs to one entry, is only on trial, and never changes a spelling.
  claim @has_only_changed(id, old self) and @texts() == (old self).texts()
  claim @breaks(:agreed) == (old self).breaks(:agreed)
  claim if (old self).is_numbered() { @is_numbered() }
  claim every place, entry in old @entries {
    if (old self).is_numbered() and entry.id == id {
      @entries[place].trial_breaks == toggled(entry.trial_breaks, at)
    }
  }

  edit entry = @entries.first_where(it => it.id == id) else return
  entry.trial_breaks = toggled(entry.trial_breaks, at)
}

pub fn toggled(breaks: [Int], at: Int) -> List<Int> {
  claim result.has(at) != breaks.has(at)
  claim every other: Int { other == at or result.has(other) == breaks.has(other) }

  if breaks.has(at) { breaks.filter(other => other != at) } else { (breaks + [at]).sorted() }
}
