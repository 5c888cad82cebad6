import ../rules/convention { Convention }
import ../rules/dictionary { Dictionary }
import ../rules/notation { parse_lines, parse_word }
import ./walk { Walk }

pub const usual = Convention { letters: ["a", "aa", "i", "s", "t", "ts"] }

pub fn walk_of(first: Str, second: Str, convention: Convention = usual) -> Walk {
  Walk(parse_word(first), parse_word(second), convention)
}

pub fn dictionary_of(letters: Str, lines: Str, choices: Convention = Convention {}) -> Dictionary {
  var dictionary =
    Dictionary(Convention { ..choices, letters: letters.words().list().map(it => Text(it)) })
  dictionary.add(parse_lines(lines))
  dictionary
}
