import ../fixtures { dictionary_of, usual }
import ../rules/correcting { rewrite }
import ../rules/lines { parse_lines }
import ../rules/notation { write_word }

// The break in tát|sa is agreed, and the trial moves it. The other spelling is listed twice.
fn stepped(typed: Str, version: Version) -> Text? {
  var dictionary = dictionary_of("tát|sa\ntsi = one\nt|si = two", convention: usual)
  rewrite(edit dictionary, 0, parse_lines("tá|tsa")[0])
  write_word(try Pick.typed(typed).word(dictionary.entries, version))
}

test "a typed word that's listed is stepped with its entry's breaks, however its accent was typed" {
  typed = each("tátsa", "ta\u{301}tsa", " tá|tsa ")
  expect stepped(typed, :trial) == "tá|tsa" and stepped(typed, :agreed) == "tát|sa"
}

test "typed breaks are never swapped for an entry's" {
  typed = each("t|átsa", "tát|sa", "tsi", "t|si")
  expect stepped(typed, :trial) == typed
}

test "a word that's listed just as it's typed isn't swapped for one with a break" {
  dictionary = dictionary_of("t|si = one\ntsi = two", convention: usual)
  expect Pick.typed("tsi").entry(dictionary.entries)?.meaning == "two"
}

expect stepped(" ", :trial) is none
