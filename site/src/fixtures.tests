// Makes the conventions, dictionaries and comparisons that tests start from.
import ./rules/adding { add_lines }
import ./rules/convention { Convention }
import ./rules/dictionary { Dictionary }
import ./rules/lines { parse_lines }
import ./rules/notation { parse_word }
import ./story/walk { Walk }

pub const usual = Convention { letters: ["a", "aa", "i", "s", "t", "ts"] }

// `letters` has spaces between them.
pub fn with_letters(letters: Str, choices: Convention = Convention {}) -> Convention {
  Convention { ..choices, letters: letters.words().list().map(letter => Text(letter)) }
}

// A drawn convention has arbitrary marks and signs. This keeps only its letters and its choices.
pub fn with_usual_marks(drawn: Convention) -> Convention {
  Convention {
    ..drawn,
    nasal_marks: usual.nasal_marks,
    tone_marks: usual.tone_marks,
    glottal_signs: usual.glottal_signs,
  }
}

pub fn dictionary_of(lines: Str, convention: Convention = Convention {}) -> Dictionary {
  var dictionary = Dictionary(convention)
  add_lines(edit dictionary, parse_lines(lines))
  dictionary
}

pub fn walk_of(first: Str, second: Str, convention: Convention = usual) -> Walk {
  Walk(parse_word(first), parse_word(second), convention)
}
