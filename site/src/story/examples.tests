import ../rules/convention { Convention }
import ../rules/notation { parse_word }
import ./walk { Walk }

pub const usual = Convention { letters: ["a", "aa", "i", "s", "t", "ts"] }

pub fn walk_of(first: Str, second: Str, convention: Convention = usual) -> Walk {
  Walk(parse_word(first), parse_word(second), convention)
}
