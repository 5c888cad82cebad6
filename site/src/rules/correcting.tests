import ../fixtures { dictionary_of }
import ./convention { Convention }
import ./lines { parse_lines }
import ./notation { parse_word, write_word }

// The corrected spelling has a bar where the break belongs, or a ? at each place that it might.
fn carried(typed: Str, spelling: Str) -> Text {
  word = parse_word(typed)
  match whereabouts(word.breaks[0], bases_of(word.spelling), bases_of(spelling)) {
    :at(place) => write_word(Word { spelling, breaks: [place] })
    :cut_off => spelling
    :unclear(breaks) => write_word(Word { spelling, breaks }).replace("|", "?")
  }
}

test carried {
  "tsat|sa", "kutsatsani"    => "kutsat|sani"
  "an|ganga", "ankanga"      => "an|kanga"
  "an|ganga", "kuankangai"   => "kuan|kangai"
  "an|gatsa", "ankatsanga"   => "an|katsanga"
  "an|gatsa", "kuankatsanga" => "kuankatsan|ga"
  "pat|sa", "pasa"           => "pa|sa"
  "kumit|sa", "tsakumi"      => "t|sakumi"
  "an|gatsa", "gatsa"        => "gatsa"
  "pat|sa", "pa"             => "pa"
  "t|sapi", "kapi"           => "k?api"
  "at|sa", "katsasa"         => "kat?sa?sa"
  "at|sa", "attsa"           => "at?t?sa"
  "tsat|sa", "tsa"           => "t?sa"
  "t|sa", "tsatsa"           => "t?sat?sa"
  "an|gatsa", "anigatsa"     => "an?i?gatsa"
  "an|gatsa", "amkatsa"      => "am?katsa"
}

// The browser's copy is taken as it is, so it may have a break that's outside its word.
test "any break is either cut off or put inside the new spelling" (
  at: Int,
  before: List<Char>,
  after: List<Char>,
) {
  match whereabouts(at, before, after) {
    :at(place) => expect 0 < place < after.size
    :cut_off => {}
    :unclear(places) => expect places.size > 0 and places.all(place => 0 < place < after.size)
  }
}

test "a new meaning leaves the agreed breaks, and a new spelling moves them" {
  var dictionary = dictionary_of("pat|sa")
  rewrite(edit dictionary, 0, parse_lines("patsa = path")[0])
  expect dictionary.entries
    == [Entry { id: 0, spelling: "patsa", meaning: "path", agreed_breaks: [3] }]
  rewrite(edit dictionary, 0, parse_lines("t|sa")[0])
  expect dictionary == dictionary_of("t|sa")
}

test "correcting a word doesn't settle the trial of its break" {
  (agreed, corrected, wanted) = each(("patsa", "pat|sá", "patsá"), ("pat|sa", "patsá", "pat|sá"))
  var dictionary = dictionary_of(agreed)
  dictionary.toggle_break(0, 3)
  rewrite(edit dictionary, 0, parse_lines(corrected)[0])
  dictionary.abandon()
  expect dictionary.entries == dictionary_of(wanted).entries
}

fn with_ts(head: u8, has_break: Bool, tail: u8) -> Text {
  ends: List<Text> = ["", "pa", "Pá", "a\u{303}'i", "wasi yura "]
  "{ends[head % 5]}{if has_break { "t|s" } else { "ts" }}{ends[tail % 5]}"
}

test "however the rest of a word is corrected, its break stays agreed or not as it was" (
  before: (u8, u8),
  after: (u8, u8),
  is_agreed: Bool,
  is_tried: Bool,
  is_typed: Bool,
) {
  var dictionary = dictionary_of(with_ts(before.0, is_agreed, before.1))
  rewrite(edit dictionary, 0, parse_lines(with_ts(before.0, is_tried, before.1))[0])
  rewrite(edit dictionary, 0, parse_lines(with_ts(after.0, is_typed, after.1))[0])
  dictionary.abandon()
  expect dictionary.entries == dictionary_of(with_ts(after.0, is_agreed, after.1)).entries
}

// Most of these repeat themselves, so that a break has more than one place that looks like its own.
const stems: List<Text> = ["tsatsa", "angatsa", "anganga", "tsatsatsa", "ngatsanga", "tsa"]

// Each bit of `bars` stands for a place in the stem, which has `shift` characters before it.
fn breaks_in(stem: Str, bars: u8, shift: Int = 0) -> List<Int> {
  var breaks = List<Int>()
  for at in 1..stem.size {
    if (bars >> (at - 1)) & 1 == 1 { breaks.push(shift + at) }
  }

  breaks
}

fn with_breaks(spelling: Str, agreed_breaks: [Int], trial_breaks: [Int]) -> Dictionary {
  entry = Entry { id: 0, spelling, agreed_breaks, trial_breaks }
  Dictionary { ..Dictionary(Convention {}), entries: [entry], next_id: 1 }
}

fn line_of(spelling: Str, breaks: [Int]) -> Line {
  Line { word: Word { spelling, breaks }, meaning: "" }
}

type Slip = accent | capital | other_letter

test "whatever is on trial and whatever bars are typed, agreed breaks stay where they were" (
  bars: (u8, u8, u8),
  slip: Slip?,
  slip_at: u8,
) {
  set_time_limit(120s)
  for stem in stems {
    for (head, tail) in [("", ""), ("ku", ""), ("", "mi"), ("ku", "mi")] {
      at = Int(slip_at) % stem.size
      character = stem[at..at + 1]
      mended: Text = match slip {
        none => character
        some(:accent) => "{character}\u{301}"
        some(:capital) => character.upper_ascii()
        some(:other_letter) => "r"
      }

      spelling = "{head}{stem[..at]}{mended}{stem[at + 1..]}{tail}"
      typed = breaks_in(stem, bars.2, shift: head.size)
      for tried in [bars.0, bars.1] {
        var dictionary = with_breaks(stem, breaks_in(stem, bars.0), breaks_in(stem, tried))
        rewrite(edit dictionary, 0, line_of(spelling, typed))
        expect dictionary == with_breaks(spelling, breaks_in(stem, bars.0, shift: head.size), typed)
      }
    }
  }
}

// Where the bars end up if `size` characters are typed into the form after the first `at`.
fn pushed_along(breaks: [Int], at: Int, size: Int) -> List<Int> {
  breaks.map(place => if place > at { place + size } else { place })
}

// What's typed here may repeat its neighbours, so the spelling alone needn't show where it went.
test "the same typing is agreed alike with or without a trial, unless it isn't saved" (
  bars: (u8, u8),
  typed_at: u8,
) {
  set_time_limit(120s)
  for stem in stems {
    for added in ["tsa", "nga", "an", "ts", "a", "ku"] {
      at = Int(typed_at) % (stem.size + 1)
      spelling = "{stem[..at]}{added}{stem[at..]}"
      (agreed, tried) = (breaks_in(stem, bars.0), breaks_in(stem, bars.1))

      var settled = with_breaks(stem, agreed, agreed), unsettled = with_breaks(stem, agreed, tried)
      rewrite(edit settled, 0, line_of(spelling, pushed_along(agreed, at, added.size)))
      rewrite(edit unsettled, 0, line_of(spelling, pushed_along(tried, at, added.size)))
      expect settled.entries[0].spelling == spelling and not settled.is_on_trial()
      if unsettled != with_breaks(stem, agreed, tried) {
        expect unsettled.entries[0].word(:agreed) == settled.entries[0].word(:agreed)
      }
    }
  }
}

test "cutting off a word's end never puts its break in what's left" (bar: u8, size: u8) {
  for stem in stems {
    at = 1 + Int(bar) % (stem.size - 1)
    for rest in [stem[..1 + Int(size) % at], stem[at + Int(size) % (stem.size - at)..]] {
      var dictionary = with_breaks(stem, [at], [at])
      outcome = rewrite(edit dictionary, 0, line_of(rest, []))
      expect outcome == :unclear_break or dictionary == with_breaks(rest, [], [])
    }
  }
}

// Gives the word as it's agreed afterwards, or none if the correction isn't saved.
fn agreed_after(agreed: Str, tried: Str, typed: Str) -> Text? {
  var dictionary = dictionary_of(agreed)
  rewrite(edit dictionary, 0, parse_lines(tried)[0])
  if rewrite(edit dictionary, 0, parse_lines(typed)[0]) == :unclear_break { return none }
  write_word(dictionary.entries[0].word(:agreed))
}

// In each of these the spellings leave a break unclear, and only its own bar may settle that.
test agreed_after {
  "t|sa", "t|sa", "t|satsa"            => "t|satsa"
  "t|sa", "t|sa", "tsat|sa"            => "tsat|sa"
  "t|sa", "t|sa", "ts|atsa"            => none
  "t|sa", "t|sa", "t|sat|sa"           => none
  "an|gatsa", "an|gat|sa", "am|kat|sa" => "am|katsa"
  "an|gatsa", "an|gatsa", "amkat|sa"   => none
  "an|gatsa", "an|gatsa", "kumi"       => none
  "tsat|sa", "t|satsa", "tsat|satsa"   => none
}

test "an entry that isn't there is said to be missing, and nothing changes" {
  var dictionary = dictionary_of("pa")
  expect rewrite(edit dictionary, 1, line_of("ka", [])) == :missing
  expect dictionary == dictionary_of("pa")
}
