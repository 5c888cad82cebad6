import ./adding { add_lines }
import ./declaring { Declaration }
import ./lines { parse_lines }
import ./sample { sample }

test "whatever the forms accept can be saved and opened again" (
  letters: Text,
  sign: Char,
  words: List<Text>,
  title: Text,
) {
  var dictionary = Dictionary { ..sample(), title }
  typed = Declaration { letters, nasal: "ę", tone: "á ǎ", glottal: "{sign}" }
  dictionary.propose(typed.applied_to(dictionary.trial) catch _ { dictionary.trial })
  add_lines(edit dictionary, parse_lines(words.join("|")))
  expect read_dictionary(write_dictionary(dictionary)) == dictionary
}

test "a damaged file is refused" {
  (good, bad) =
    each((`"ch"`, `"a"`), (`"ch"`, `""`), (`"yura"`, `""`), ("[3]", "[5]"), ("entries", "words"))
  expect read_dictionary(write_dictionary(sample()).replace(good, bad)) is none
}

test "entries that share an id are told apart" {
  expect read_dictionary(write_dictionary(sample()).replace(`"id":1,`, `"id":0,`)) == sample()
}

// The page wrote this before it had titles.
const older_convention = `{"letters":["t","s"],"nasal_marks":["\u0303"],`
  + `"tone_marks":["\u0301","\u0300"],"glottal_signs":["'","’","ʼ","ꞌ"],"nasal":"tie_break",`
  + `"tone":"tie_break","glottal":"tie_break","mark_order":"nasal_first","direction":"from_start",`
  + `"capitals":"small_first","spaces":"before_letters"}`

pub const untitled_file =
  `{"entries":[{"id":0,"spelling":"ts","meaning":"hush","agreed_breaks":[1],"trial_breaks":[1]}],`
    + `"agreed":`
    + older_convention
    + `,"trial":`
    + older_convention
    + `,"next_id":1}`

test "work from before there were titles still opens" {
  opened =
    each(read_dictionary(untitled_file), read_saved(untitled_file)) else panic("it's refused")
  expect opened.shown_title() == "Dictionary" and opened.entries[0].word(:agreed).breaks == [1]
}

// The page wrote this before there was a choice about affixes.
pub const file_without_affixes =
  `{"entries":[{"id":0,"spelling":"ts","meaning":"","agreed_breaks":[],"trial_breaks":[]},`
    + `{"id":1,"spelling":"-s","meaning":"","agreed_breaks":[],"trial_breaks":[]}],"agreed":`
    + older_convention
    + `,"trial":`
    + older_convention
    + `,"next_id":2,"title":"Hush"}`

test "older work has its affixes as written, and nothing on trial" {
  text = each(untitled_file, file_without_affixes)
  opened = each(read_dictionary(text), read_saved(text)) else panic("it's refused")
  expect opened.agreed.affixes == :as_written and not opened.is_on_trial()
}
