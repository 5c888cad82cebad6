import ../fixtures { with_letters, with_usual_marks }
import ./adding { add_lines }
import ./comparing { steps, verdict }
import ./convention { Convention }
import ./lines { parse_lines }
import ./sample { sample }

test "the sample is in the order that was worked out by hand" {
  expect listing(sample()).map(row => row.entry.spelling).join(", ")
    == "ai, a'i, akari, a'u, chɨri, hẽta, heti, iwa, ɨa, Ɨa, kafé, marú, máru, mãru, nuka, "
      + "ñami, ngawa, patsa, patu, patsi, pêru, suri, shapi, tuki, tsãngá'i, tsãngài, wasi, "
      + "wasi yura, wasima, yura"
}

// A few characters make for words that often tie, or nearly.
const parts: List<Text> = ["a", "A", "t", "s", "|", "'", "\u{301}", "\u{303}", "x", "-"]

fn with_few_letters(choices: Convention) -> Convention {
  with_letters("ts a t aa s", choices: with_usual_marks(choices))
}

fn comes_first(a: Entry, b: Entry, dictionary: Dictionary, version: Version) -> Bool {
  alphabet = Alphabet(dictionary.convention(version))
  (first, second) = (read_word(a.word(version), alphabet), read_word(b.word(version), alphabet))
  order = verdict(steps(first.sort_key, second.sort_key))
  order == :first or (order == :tie and a.id < b.id)
}

test "each entry that moved names one that the two conventions step the other way" (
  words: List<(u8, u8, u8)>,
  agreed: Convention,
  trial: Convention,
) {
  var dictionary = Dictionary(with_few_letters(agreed))
  dictionary.trial = with_few_letters(trial)
  for at, (a, b, c) in words {
    add_lines(edit dictionary, parse_lines("{parts[a % 3]}{parts[b % 10]}{parts[c % 10]} = {at}"))
  }

  dictionary.toggle_break(0, 1)
  rows = listing(dictionary)
  for place, row in rows {
    if place > 0 {
      expect comes_first(rows[place - 1].entry, row.entry, dictionary, :trial)
    }

    if row.crossed is some(crossed) {
      other = rows[crossed].entry
      expect comes_first(row.entry, other, dictionary, :trial) == (place < crossed)
      expect comes_first(row.entry, other, dictionary, :agreed) == (place > crossed)
    } else {
      expect row.former == place
    }
  }
}
