// A committee's work: its words, the convention that it has agreed, and the one that it's trying.
// Words are added by adding.stet, and corrected by correcting.stet.
import json { Json }
import unicode

import ./convention { Convention }
import ./lines { Line }
import ./splitting { Word }

pub const usual_title = "Dictionary"

pub type Version = agreed | trial

// Marking a break can move a word, so breaks are tried and then agreed, like the convention.
pub data Entry {
  id: Int,
  spelling: Text,
  meaning: Text = "",
  agreed_breaks: List<Int> = [],
  trial_breaks: List<Int> = [],
}

pub Entry is Json

pub fn Entry.word(self, version: Version) -> Word {
  claim result.spelling == @spelling
  claim result.breaks == match version {
    :agreed => @agreed_breaks
    :trial => @trial_breaks
  }

  Word {
    spelling: @spelling,
    breaks: if version == :agreed { @agreed_breaks } else { @trial_breaks },
  }
}

// Its breaks are agreed at once.
pub fn entry_of(id: Int, line: Line) -> Entry {
  Entry {
    id,
    spelling: line.word.spelling,
    meaning: line.meaning,
    agreed_breaks: line.word.breaks,
    trial_breaks: line.word.breaks,
  }
}

// The entries are in the order that they were entered, which is also that of their ids.
pub data Dictionary {
  entries: List<Entry>,
  agreed: Convention,
  trial: Convention,
  next_id: Int,
  // This is as it was typed, so it may be blank.
  title: Text = "",
}

pub Dictionary is Json

// A link names an entry by its id, so no two may share one. Only claims call this.
pub fn Dictionary.is_numbered(self) -> Bool {
  every later, entry in @entries {
    entry.id < @next_id and every earlier in 0..later { @entries[earlier].id < entry.id }
  }
}

pub spec fn Dictionary.texts(self) -> [(Int, Text, Text)] {
  @entries.map(entry => (entry.id, entry.spelling, entry.meaning))
}

pub spec fn Dictionary.breaks(self, version: Version) -> [List<Int>] {
  @entries.map(entry => if version == :agreed { entry.agreed_breaks } else { entry.trial_breaks })
}

pub spec fn Dictionary.has_only_changed(self, id: Int, before: Dictionary) -> Bool {
  @agreed == before.agreed
    and @trial == before.trial
    and @title == before.title
    and @entries.size == before.entries.size
    and every at, entry in before.entries {
      if entry.id == id { @entries[at].id == id } else { @entries[at] == entry }
    }
}

pub fn Dictionary.new(convention: Convention) -> Dictionary {
  claim result.is_numbered() and not result.is_on_trial()
  claim result.agreed == convention and result.entries.is_empty()

  Dictionary { entries: [], agreed: convention, trial: convention, next_id: 0 }
}

pub fn Dictionary.convention(self, version: Version) -> Convention {
  claim result == match version {
    :agreed => @agreed
    :trial => @trial
  }

  if version == :agreed { @agreed } else { @trial }
}

pub fn Dictionary.shown_title(self) -> Text {
  trimmed = unicode.trim(@title)
  if trimmed.is_empty() { usual_title } else { trimmed }
}

pub fn Dictionary.is_on_trial(self) -> Bool {
  @agreed != @trial or @entries.any(entry => entry.agreed_breaks != entry.trial_breaks)
}

// The first alphabet has nothing to be tried against, so it's agreed at once, along with all else
// that's on trial.
pub fn Dictionary.propose(edit self, convention: Convention) {
  claim @trial == convention and @texts() == (old self).texts() and @title == old @title
  claim if (old @agreed).letters.is_empty() {
    not @is_on_trial() and @breaks(:trial) == (old self).breaks(:trial)
  } else {
    self == Dictionary { ..old self, trial: convention }
  }

  claim if (old self).is_numbered() { @is_numbered() }

  @trial = convention
  if @agreed.letters.is_empty() { @adopt() }
}

pub fn Dictionary.adopt(edit self) {
  // What was on trial becomes what's agreed, and no word is lost.
  claim not @is_on_trial() and @texts() == (old self).texts() and @title == old @title
  claim @agreed == old @trial and @breaks(:agreed) == (old self).breaks(:trial)
  claim if (old self).is_numbered() { @is_numbered() }

  @agreed = @trial
  for edit entry in @entries { entry.agreed_breaks = entry.trial_breaks }
}

pub fn Dictionary.abandon(edit self) {
  // What was agreed comes back exactly, and no word is lost.
  claim not @is_on_trial() and @texts() == (old self).texts() and @title == old @title
  claim @trial == old @agreed and @breaks(:trial) == (old self).breaks(:agreed)
  claim if (old self).is_numbered() { @is_numbered() }

  @trial = @agreed
  for edit entry in @entries { entry.trial_breaks = entry.agreed_breaks }
}

pub fn Dictionary.remove(edit self, id: Int) {
  claim @entries == (old @entries).filter(entry => entry.id != id)
  claim @agreed == old @agreed and @trial == old @trial and @title == old @title
  claim if (old self).is_numbered() { @is_numbered() }

  @entries.retain(entry => entry.id != id)
}

pub fn Dictionary.toggle_break(edit self, id: Int, at: Int) {
  // A break belongs to one entry, is only on trial, and never changes a spelling.
  claim @has_only_changed(id, old self) and @texts() == (old self).texts()
  claim @breaks(:agreed) == (old self).breaks(:agreed)
  claim if (old self).is_numbered() { @is_numbered() }
  claim every place, entry in old @entries {
    if (old self).is_numbered() and entry.id == id {
      @entries[place].trial_breaks == toggled(entry.trial_breaks, at)
    }
  }

  edit entry = @entries.first_where(it => it.id == id) else return
  entry.trial_breaks = toggled(entry.trial_breaks, at)
}

pub fn toggled(breaks: [Int], at: Int) -> List<Int> {
  claim result.has(at) != breaks.has(at)
  claim every other: Int { other == at or result.has(other) == breaks.has(other) }

  if breaks.has(at) { breaks.filter(other => other != at) } else { (breaks + [at]).sorted() }
}
