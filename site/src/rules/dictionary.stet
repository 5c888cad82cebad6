// A committee's work: its words, the convention that it has agreed, and the one that it's trying.
import json { Json }
import unicode

import ./convention { Convention }
import ./correcting { are_carried, whereabouts }
import ./glyphs { bases_of }
import ./lines { Line }
import ./splitting { Word }

pub const usual_title = "Dictionary"

pub type Version = agreed | trial

// Marking a break can move a word, so breaks are tried and then agreed, like the convention.
pub data Entry {
  id: Int,
  spelling: Text,
  meaning: Text = "",
  agreed_breaks: List<Int> = [],
  trial_breaks: List<Int> = [],
}

pub Entry is Json

pub fn Entry.word(self, version: Version) -> Word {
  claim result.spelling == @spelling
  claim result.breaks == match version {
    :agreed => @agreed_breaks
    :trial => @trial_breaks
  }

  Word {
    spelling: @spelling,
    breaks: if version == :agreed { @agreed_breaks } else { @trial_breaks },
  }
}

// Its breaks are agreed at once.
pub fn entry_of(id: Int, line: Line) -> Entry {
  Entry {
    id,
    spelling: line.word.spelling,
    meaning: line.meaning,
    agreed_breaks: line.word.breaks,
    trial_breaks: line.word.breaks,
  }
}

// The entries are in the order that they were entered, which is also that of their ids.
pub data Dictionary {
  entries: List<Entry>,
  agreed: Convention,
  trial: Convention,
  next_id: Int,
  // This is as it was typed, so it may be blank.
  title: Text = "",
}

pub Dictionary is Json

// A link names an entry by its id, so no two may share one. Only claims call this.
pub fn Dictionary.is_numbered(self) -> Bool {
  every later, entry in @entries {
    entry.id < @next_id and every earlier in 0..later { @entries[earlier].id < entry.id }
  }
}

pub spec fn Dictionary.texts(self) -> [(Int, Text, Text)] {
  @entries.map(entry => (entry.id, entry.spelling, entry.meaning))
}

pub spec fn Dictionary.breaks(self, version: Version) -> [List<Int>] {
  @entries.map(entry => if version == :agreed { entry.agreed_breaks } else { entry.trial_breaks })
}

pub spec fn Dictionary.has_only_changed(self, id: Int, before: Dictionary) -> Bool {
  @agreed == before.agreed
    and @trial == before.trial
    and @title == before.title
    and @entries.size == before.entries.size
    and every at, entry in before.entries {
      if entry.id == id { @entries[at].id == id } else { @entries[at] == entry }
    }
}

pub fn Dictionary.new(convention: Convention) -> Dictionary {
  claim result.is_numbered() and not result.is_on_trial()
  claim result.agreed == convention and result.entries.is_empty()

  Dictionary { entries: [], agreed: convention, trial: convention, next_id: 0 }
}

pub fn Dictionary.convention(self, version: Version) -> Convention {
  claim result == match version {
    :agreed => @agreed
    :trial => @trial
  }

  if version == :agreed { @agreed } else { @trial }
}

pub fn Dictionary.shown_title(self) -> Text {
  trimmed = unicode.trim(@title)
  if trimmed.is_empty() { usual_title } else { trimmed }
}

pub fn Dictionary.is_on_trial(self) -> Bool {
  @agreed != @trial or @entries.any(entry => entry.agreed_breaks != entry.trial_breaks)
}

// The first alphabet has nothing to be tried against, so it's agreed at once.
pub fn Dictionary.propose(edit self, convention: Convention) {
  claim @trial == convention and @texts() == (old self).texts() and @title == old @title
  claim if (old @agreed).letters.is_empty() {
    not @is_on_trial() and @breaks(:trial) == (old self).breaks(:trial)
  } else {
    self == Dictionary { ..old self, trial: convention }
  }

  claim if (old self).is_numbered() { @is_numbered() }

  @trial = convention
  if @agreed.letters.is_empty() { @adopt() }
}

pub fn Dictionary.adopt(edit self) {
  // What was on trial becomes what's agreed, and no word is lost.
  claim not @is_on_trial() and @texts() == (old self).texts() and @title == old @title
  claim @agreed == old @trial and @breaks(:agreed) == (old self).breaks(:trial)
  claim if (old self).is_numbered() { @is_numbered() }

  @agreed = @trial
  for edit entry in @entries { entry.agreed_breaks = entry.trial_breaks }
}

pub fn Dictionary.abandon(edit self) {
  // What was agreed comes back exactly, and no word is lost.
  claim not @is_on_trial() and @texts() == (old self).texts() and @title == old @title
  claim @trial == old @agreed and @breaks(:trial) == (old self).breaks(:agreed)
  claim if (old self).is_numbered() { @is_numbered() }

  @trial = @agreed
  for edit entry in @entries { entry.trial_breaks = entry.agreed_breaks }
}

// Returns false, and changes nothing, if `line` can't show where an agreed break belongs.
pub fn Dictionary.rewrite(edit self, id: Int, line: Line) -> ignorable Bool {
  claim @has_only_changed(id, old self) and (result or self == old self)
  claim every entry in @entries {
    if result and (old self).is_numbered() and entry.id == id {
      entry.word(:trial) == line.word and entry.meaning == line.meaning
    }
  }

  claim result or any entry in @entries {
    entry.id == id
      and not entry.agreed_breaks.is_empty()
      and bases_of(entry.spelling) != bases_of(line.word.spelling)
  }

  // An edit never adds to the breaks that are agreed. Whatever bars are typed, it can only shift
  // them if it changes more than accents and capitals.
  claim every at, entry in old @entries {
    @entries[at].agreed_breaks.size <= entry.agreed_breaks.size
      and (bases_of(@entries[at].spelling) != bases_of(entry.spelling)
        or @entries[at].agreed_breaks == entry.agreed_breaks)
  }

  // Even then, no bar and no trial can take a break from where the two spellings put it.
  claim every at, entry in old @entries {
    (before, after) = (bases_of(entry.spelling), bases_of(@entries[at].spelling))
    before == after or are_carried(entry.agreed_breaks, @entries[at].agreed_breaks, before, after)
  }

  claim if (old self).is_numbered() { @is_numbered() }

  edit entry = @entries.first_where(it => it.id == id) else return true
  agreed_breaks = entry.agreed_breaks_in(line.word) else return false
  entry = Entry { ..entry_of(id, line), agreed_breaks }
  true
}

// Where the agreed breaks fall once the entry is rewritten as `word`.
fn Entry.agreed_breaks_in(self, word: Word) -> List<Int>? {
  (before, after) = (bases_of(@spelling), bases_of(word.spelling))
  if before == after { return @agreed_breaks }

  var moved = List<Int>()
  for turn, at in @agreed_breaks {
    invariant moved.size <= turn and are_carried(@agreed_breaks[..turn], moved, before, after)

    place = match whereabouts(at, before, after) {
      :at(place) => place
      :cut_off => continue
      :unclear(places) => {
        bar = try @bar_for(at, word)
        if not places.has(bar) { return none }
        bar
      }
    }

    if not moved.has(place) { moved.push(place) }
  }

  moved.sorted()
}

// The form shows the breaks that are on trial. If this one was among them, and no bar has been
// added or removed, then its bar is the one with the same turn in `word`.
fn Entry.bar_for(self, at: Int, word: Word) -> Int? {
  if word.breaks.size != @trial_breaks.size { return none }
  word.breaks[try @trial_breaks.find(at)]
}

pub fn Dictionary.remove(edit self, id: Int) {
  claim @entries == (old @entries).filter(entry => entry.id != id)
  claim @agreed == old @agreed and @trial == old @trial and @title == old @title
  claim if (old self).is_numbered() { @is_numbered() }

  @entries.retain(entry => entry.id != id)
}

pub fn Dictionary.toggle_break(edit self, id: Int, at: Int) {
  // A break belongs to one entry, is only on trial, and never changes a spelling.
  claim @has_only_changed(id, old self) and @texts() == (old self).texts()
  claim @breaks(:agreed) == (old self).breaks(:agreed)
  claim if (old self).is_numbered() { @is_numbered() }
  claim every place, entry in old @entries {
    if (old self).is_numbered() and entry.id == id {
      @entries[place].trial_breaks == toggled(entry.trial_breaks, at)
    }
  }

  edit entry = @entries.first_where(it => it.id == id) else return
  entry.trial_breaks = toggled(entry.trial_breaks, at)
}

pub fn toggled(breaks: [Int], at: Int) -> List<Int> {
  claim result.has(at) != breaks.has(at)
  claim every other: Int { other == at or result.has(other) == breaks.has(other) }

  if breaks.has(at) { breaks.filter(other => other != at) } else { (breaks + [at]).sorted() }
}
