// The choices that a committee can try, and what the page calls them.
import ../rules/convention {
  Accents, Affixes, Capitals, Convention, Direction, Glottal, MarkOrder, Spaces,
}
import ./walk { Walk }

pub type Choice =
  | glottal(Glottal)
  | nasal(Accents)
  | tone(Accents)
  | mark_order(MarkOrder)
  | direction(Direction)
  | capitals(Capitals)
  | spaces(Spaces)
  | affixes(Affixes)

pub table Topic | title: Str {
  glottal       | "Glottal stop"
  nasal         | "Nasal marks"
  tone          | "Tone marks"
  mark_order    | "Weigh first"
  direction     | "Read marks"
  capitals      | "Capitals"
  spaces        | "Spaces and hyphens"
  affixes       | "Affixes"
}

pub fn Topic.choices(self) -> List<Choice> {
  match self {
    :glottal => Glottal.all.map(it => Choice.glottal(it))
    :nasal => Accents.all.map(it => Choice.nasal(it))
    :tone => Accents.all.map(it => Choice.tone(it))
    :mark_order => MarkOrder.all.map(it => Choice.mark_order(it))
    :direction => Direction.all.map(it => Choice.direction(it))
    :capitals => Capitals.all.map(it => Choice.capitals(it))
    :spaces => Spaces.all.map(it => Choice.spaces(it))
    :affixes => Affixes.all.map(it => Choice.affixes(it))
  }
}

pub fn Choice.label(self) -> Text {
  match self {
    :glottal(:first_letter) => "first letter"
    :glottal(:last_letter) => "last letter"
    :glottal(:tie_break) => "breaks ties"
    :nasal(:tie_break) | :tone(:tie_break) => "break ties"
    :nasal(:own_letter) | :tone(:own_letter) => "make new letters"
    :glottal(:ignored) | :nasal(:ignored) | :tone(:ignored) | :spaces(:ignored) => "ignored"
    :mark_order(:nasal_first) => "nasal marks"
    :mark_order(:tone_first) => "tone marks"
    :direction(:from_start) => "from the start"
    :direction(:from_end) => "from the end"
    :capitals(:small_first) => "after small letters"
    :capitals(:capital_first) => "before small letters"
    :spaces(:before_letters) => "before every letter"
    :affixes(:as_written) => "as written"
    :affixes(:by_letters) => "by their letters"
  }
}

pub fn Choice.applied_to(self, take convention: Convention) -> Convention {
  match self {
    :glottal(glottal) => Convention { ..convention, glottal }
    :nasal(nasal) => Convention { ..convention, nasal }
    :tone(tone) => Convention { ..convention, tone }
    :mark_order(mark_order) => Convention { ..convention, mark_order }
    :direction(direction) => Convention { ..convention, direction }
    :capitals(capitals) => Convention { ..convention, capitals }
    :spaces(spaces) => Convention { ..convention, spaces }
    :affixes(affixes) => Convention { ..convention, affixes }
  }
}

pub fn Choice.is_made_in(self, convention: Convention) -> Bool {
  @applied_to(convention) == convention
}

// Every single choice that would give the two words a different outcome.
pub fn turning_choices(walk: Walk) -> List<(Topic, Choice)> {
  var found = List<(Topic, Choice)>()
  for topic in Topic.all {
    for choice in topic.choices() {
      convention = choice.applied_to(copy walk.alphabet.convention)
      tried = Walk(walk.word(:first), walk.word(:second), convention)
      if tried.order() != walk.order() { found.push((topic, choice)) }
    }
  }

  found
}
