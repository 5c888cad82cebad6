import ../fixtures { usual, walk_of }
import ../rules/convention { Convention }
import ../rules/splitting { Kind, Word }

pub fn said_at(walk: Walk, frame: Frame) -> Text {
  texts = narrate(walk, frame).map(phrase => match phrase {
    :prose(text) | :quote(text) => text
  })

  texts.join(" ")
}

fn story(walk: Walk) -> List<Text> { walk.frames().map(frame => said_at(walk, frame)) }

fn ending(first: Str, second: Str, convention: Convention = usual) -> Text {
  story(walk_of(first, second, convention: convention)).last() else ""
}

test "two words are told from the first cut to the deciding mark" {
  expect story(walk_of("tsà", "tsá")) == [
    "‹t› would fit, but ‹ts› is longer, so it is taken as one letter.",
    "‹à› is a form of ‹a›. ‹á› is a form of ‹a›.",
    "Both words have ‹ts› here. Keep going.",
    "‹à› and ‹á› count the same when letters are compared. Keep going.",
    "The letters tie all the way, so now the nasal marks are weighed.",
    "Both words have ‹ts› here. Keep going.",
    "‹à› and ‹á› count the same when nasal marks are compared. Keep going.",
    "The nasal marks tie all the way, so now the tone marks are weighed.",
    "Both words have ‹ts› here. Keep going.",
    "‹á› (acute) comes before ‹à› (grave) in the order of the tone marks.",
  ]
}

test "breaks, stops and strangers are pointed out as they're cut" {
  expect story(walk_of("t|s'\u{200b}-", "i"))[..5] == [
    "‹ts› would fit, but a break is marked, so ‹t› is taken. ‹i› is one letter.",
    "‹s› is one letter.",
    "‹'› is a glottal stop.",
    "‹U+200B› isn't declared, so it is kept and flagged.",
    "‹-› is a hyphen.",
  ]
}

test "a letter that's no longer than its rival isn't said to be" {
  walk = walk_of("ãã", "ãã", convention: Convention { letters: ["ãa", "aã"] })
  expect story(walk)[0] == "‹aã› would fit, but ‹ãa› is earlier in the alphabet, so it is taken."
}

// Each of these fits the word in the test below, and is given with its numbers of bases and marks.
const fitting: List<(Text, Int, Int)> = [
  ("a", 1, 0),
  ("aa", 2, 0),
  ("ãa", 2, 1),
  ("aã", 2, 1),
  ("ã\u{301}a", 2, 2),
  ("á\u{303}a", 2, 2),
]

fn first_letter(letters: [Text]) -> (Kind, Text) {
  walk = walk_of("ã\u{301}ã", "x", convention: Convention { letters })
  (walk.reading(:first).pieces[0].kind, story(walk)[0])
}

test "whichever two letters fit, the reason that's given is the one that decided" {
  ((a, a_bases, a_marks), (b, b_bases, b_marks)) = (each(fitting), each(fitting))
  if a == b { return }
  (taken, said) = first_letter([a, b])
  goes_by_place = taken == first_letter([b, a]).0
  expect said.contains("is longer") == (a_bases != b_bases)
  expect said.contains("has more") == (a_bases == b_bases and a_marks != b_marks)
  expect said.contains("is earlier") == goes_by_place
  expect said.contains("stacks")
    == (a_bases == b_bases and a_marks == b_marks and not goes_by_place)
}

test "a decision among letters gives the rule that made it" {
  expect ending("tsa", "ti") == "‹t› (letter 5) comes before ‹ts› (letter 6) in the alphabet."
  expect ending("tai", "ta").starts_with("‹ta› has ended, and ‹tai› goes on with ‹i›.")
  expect ending("x", "a").ends_with("‹x› (undeclared), since whatever isn't declared goes last.")
  expect ending("x", "b").starts_with("‹b› (undeclared) comes before ‹x› (undeclared), only by")
  expect ending("a t", "ai").starts_with("‹␣› (space) comes before ‹i› (letter 3), since spaces")
  expect ending("'t", "i", convention: Convention { ..usual, glottal: :first_letter })
    .ends_with("before ‹i› (letter 3), since the glottal stop is the first letter.")
  expect ending("'a", "i", convention: Convention { ..usual, glottal: :last_letter })
    .ends_with("before ‹'› (glottal stop), since the glottal stop is the last letter.")
  expect ending("ãi", "at", convention: Convention { ..usual, nasal: :own_letter })
    .starts_with("‹a› (letter 1) comes before ‹ã› (letter 1 + tilde), since these marks")
}

test "between undeclared characters, the reason is their marks only if nothing else differs" {
  new_letters = Convention { ..usual, tone: :own_letter }
  expect ending("ót", "ot", convention: new_letters)
    == "‹o› (undeclared) comes before "
      + "‹ó› (undeclared + acute), since these marks make a letter of their own."
  expect ending("ò", "ó", convention: new_letters)
    .ends_with("‹ò› (undeclared + grave), since these marks make a letter of their own.")
  expect ending("ô", "ò", convention: new_letters)
    .starts_with("‹ò› (undeclared + grave) comes before ‹ô› (undeclared), only by their Unicode")
  expect ending("'\u{301}", "'\u{300}", convention: new_letters)
    .contains("‹'\u{301}› (undeclared), only by their Unicode")
}

test "a tie that's broken gives the rule that broke it" {
  expect ending("áa", "aá").starts_with("‹aá› (none, acute) comes before ‹áa› (acute, none)")
  expect ending("a'i", "ai").starts_with("‹i› (no stop) comes before ‹'› (glottal stop)")
  expect ending("áti", "atí", convention: Convention { ..usual, direction: :from_end })
    == "‹i› (no tone) comes before ‹í› (acute), reading the tone marks from the end."
  expect ending("áa", "aá", convention: Convention { ..usual, direction: :from_end })
    == "‹áa› (acute, none) comes before ‹aá› (none, acute), reading the tone marks from the end."
  expect ending("Ta", "ta")
    == "‹t› (small) comes before ‹T› (capital), since small letters go first."
  expect ending("Ta", "ta", convention: Convention { ..usual, capitals: :capital_first })
    == "‹T› (capital) comes before ‹t› (small), since capitals go first."
  expect ending("a'", "a’").starts_with("Every pass ties")
}

test "affixes are weighed after capitals, and told by what each word has passed over" {
  by_letters = Convention { ..usual, affixes: :by_letters }
  told = story(walk_of("-a-", "-a", convention: by_letters))
  expect told[told.size - 4..] == [
    "The capitals tie all the way, so now the affixes are weighed.",
    "Both words have ‹-› here. Keep going.",
    "Both words have ‹a› here. Keep going.",
    "Only what was passed over tells these words apart, so ‹-a› (at the start) comes before "
      + "‹-a-› (at both ends).",
  ]

  expect ending("a", "a-", convention: by_letters)
    .ends_with("(bare) comes before ‹a-› (at the end).")
  expect ending("-a", "--a", convention: by_letters).starts_with("Every pass ties")
}

fn quotes_at_end(walk: Walk) -> List<Phrase> {
  narrate(walk, :weigh(walk.last_step())).filter(phrase => phrase is :quote(_))
}

expect quotes_at_end(walk_of("- a", "- a-"))
  == [Phrase.quote("‹- a›"), :quote("‹- a-›"), :quote("‹-›.")]

test "whatever a word has in it, it's quoted whole, and its sentence reads the same" (
  parts: List<Text>,
) {
  set_time_limit(120s)
  spelling = "x{parts.join(each(" ", " ‹", "› "))}x"
  walk = Walk(Word { spelling }, Word { spelling: "{spelling}i" }, usual)
  expect quotes_at_end(walk)
    == [Phrase.quote("‹{spelling}›"), :quote("‹{spelling}i›"), :quote("‹i›.")]
  expect said_at(walk, :weigh(walk.last_step()))
    .starts_with("‹{spelling}› has ended, and ‹{spelling}i› goes on with ‹i›. The word")
}
