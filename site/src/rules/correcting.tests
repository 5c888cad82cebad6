import ./glyphs { bases_of }
import ./notation { parse_word, write_word }
import ./splitting { Word }

// The corrected spelling has a bar where the break belongs, or a ? at each place that it might.
fn carried(typed: Str, spelling: Str) -> Text {
  word = parse_word(typed)
  match whereabouts(word.breaks[0], bases_of(word.spelling), bases_of(spelling)) {
    :at(place) => write_word(Word { spelling, breaks: [place] })
    :cut_off => spelling
    :unclear(breaks) => write_word(Word { spelling, breaks }).replace("|", "?")
  }
}

test carried {
  "tsat|sa", "kutsatsani"    => "kutsat|sani"
  "an|ganga", "ankanga"      => "an|kanga"
  "an|ganga", "kuankangai"   => "kuan|kangai"
  "an|gatsa", "ankatsanga"   => "an|katsanga"
  "an|gatsa", "kuankatsanga" => "kuankatsan|ga"
  "pat|sa", "pasa"           => "pa|sa"
  "kumit|sa", "tsakumi"      => "t|sakumi"
  "an|gatsa", "gatsa"        => "gatsa"
  "pat|sa", "pa"             => "pa"
  "t|sapi", "kapi"           => "k?api"
  "at|sa", "katsasa"         => "kat?sa?sa"
  "at|sa", "attsa"           => "at?t?sa"
  "tsat|sa", "tsa"           => "t?sa"
  "t|sa", "tsatsa"           => "t?sat?sa"
  "an|gatsa", "anigatsa"     => "an?i?gatsa"
  "an|gatsa", "amkatsa"      => "am?katsa"
}

// The browser's copy is taken as it is, so it may have a break that's outside its word.
test "any break is either cut off or put inside the new spelling" (
  at: Int,
  before: List<Char>,
  after: List<Char>,
) {
  match whereabouts(at, before, after) {
    :at(place) => expect 0 < place < after.size
    :cut_off => {}
    :unclear(places) => expect places.size > 0 and places.all(place => 0 < place < after.size)
  }
}
