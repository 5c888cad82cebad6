import test_tabs { css, open_tab }

import ../fixtures { dictionary_of, with_letters }
import ../rules/archive { write_dictionary }
import ../rules/lines { parse_lines }

with test_tabs

// What a form does to the word "ai", or to the alphabet.
table Edit | opener: Str              | button: Str {
  respell  | "Edit ai"                | "Save"
  remove   | "Edit ai"                | "Remove"
  declare  | "Edit letters and marks" | "Use this alphabet"
}

type Meanwhile = unrelated | new_meaning | removed | new_letter | replaced

const ai_id = 3

fn Meanwhile.dictionary(self) -> Dictionary {
  var made = sample()
  match self {
    :unrelated => {
      made.remove(0)
      made.trial.glottal = :last_letter
    }
    :new_meaning => correcting.rewrite(edit made, ai_id, parse_lines("ai = alas")[0])
    :removed => made.remove(ai_id)
    :new_letter => made.trial.letters.push("f")
    :replaced => made = dictionary_of("a\nb\nab\nba\nbb", convention: with_letters("b a"))
  }

  made
}

test "a form only replaces what it showed, and says so if another tab has changed that" {
  set_time_limit(5m)
  (form, meanwhile) = (each(Edit.all), each(Meanwhile.all))
  tab = open_tab("/")
  tab.click(form.opener)
  if form == :declare {
    tab.type(css("#tone-marks"), "à")
  } else {
    tab.type(css("#spelling"), "ay")
  }

  var wanted = meanwhile.dictionary()
  tab.store(:unsent, "dictionary", write_dictionary(wanted))
  tab.click(form.button)

  is_stale = if form == :declare {
    meanwhile is :new_letter | :replaced
  } else {
    meanwhile is :new_meaning | :removed | :replaced
  }

  if not is_stale {
    match form {
      :respell => correcting.rewrite(edit wanted, ai_id, parse_lines("ay = ouch!")[0])
      :remove => wanted.remove(ai_id)
      :declare => wanted.trial.tone_marks = ['\u{300}']
    }
  }

  expect tab.stored(:unsent, "dictionary") == write_dictionary(wanted)
  expect tab.screen().contains("in another tab") == is_stale
}
