import ./examples { usual, walk_of }

fn story(walk: Walk) -> List<Text> { walk.frames().map(frame => narrate(walk, frame)) }

fn ending(first: Str, second: Str, convention: Convention = usual) -> Text {
  story(walk_of(first, second, convention: convention)).last() else ""
}

test "two words are told from the first cut to the deciding mark" {
  expect story(walk_of("tsà", "tsá")) == [
    "‹t› would fit, but ‹ts› is longer, so it is taken as one letter.",
    "‹à› is a form of ‹a›. ‹á› is a form of ‹a›.",
    "Both words have ‹ts› here. Keep going.",
    "‹à› and ‹á› count the same when letters are compared. Keep going.",
    "The letters tie all the way, so now the nasal marks are weighed.",
    "Both words have ‹ts› here. Keep going.",
    "‹à› and ‹á› count the same when nasal marks are compared. Keep going.",
    "The nasal marks tie all the way, so now the tone marks are weighed.",
    "Both words have ‹ts› here. Keep going.",
    "‹á› (acute) comes before ‹à› (grave) in the order of the tone marks.",
  ]
}

test "breaks, stops and strangers are pointed out as they're cut" {
  expect story(walk_of("t|s'\u{200b}-", "i"))[..5] == [
    "‹ts› would fit, but a break is marked, so ‹t› is taken. ‹i› is one letter.",
    "‹s› is one letter.",
    "‹'› is a glottal stop.",
    "‹U+200B› isn't declared, so it is kept and flagged.",
    "‹-› is a hyphen.",
  ]
}

test "a letter that's no longer than its rival isn't said to be" {
  walk = walk_of("ãã", "ãã", convention: Convention { letters: ["ãa", "aã"] })
  expect story(walk)[0] == "‹aã› would fit, but ‹ãa› is earlier in the alphabet, so it is taken."
}

test "a decision among letters gives the rule that made it" {
  expect ending("tsa", "ti") == "‹t› (letter 5) comes before ‹ts› (letter 6) in the alphabet."
  expect ending("tai", "ta").starts_with("‹ta› has ended, and ‹tai› goes on with ‹i›.")
  expect ending("x", "a").ends_with("‹x› (undeclared), since whatever isn't declared goes last.")
  expect ending("x", "b").starts_with("‹b› (undeclared) comes before ‹x› (undeclared), only by")
  expect ending("a t", "ai").starts_with("‹␣› (space) comes before ‹i› (letter 3), since spaces")
  expect ending("'t", "i", convention: Convention { ..usual, glottal: :first_letter })
    .ends_with("before ‹i› (letter 3), since the glottal stop is the first letter.")
  expect ending("'a", "i", convention: Convention { ..usual, glottal: :last_letter })
    .ends_with("before ‹'› (glottal stop), since the glottal stop is the last letter.")
  expect ending("ãi", "at", convention: Convention { ..usual, nasal: :own_letter })
    .starts_with("‹a› (letter 1) comes before ‹ã› (letter 1 + tilde), since these marks")
}

test "a tie that's broken gives the rule that broke it" {
  expect ending("áa", "aá").starts_with("‹aá› (none, acute) comes before ‹áa› (acute, none)")
  expect ending("a'i", "ai").starts_with("‹i› (no stop) comes before ‹'› (glottal stop)")
  expect ending("áti", "atí", convention: Convention { ..usual, direction: :from_end })
    == "‹i› (no tone) comes before ‹í› (acute), reading the tone marks from the end."
  expect ending("áa", "aá", convention: Convention { ..usual, direction: :from_end })
    == "‹áa› (acute, none) comes before ‹aá› (none, acute), reading the tone marks from the end."
  expect ending("Ta", "ta")
    == "‹t› (small) comes before ‹T› (capital), since small letters go first."
  expect ending("Ta", "ta", convention: Convention { ..usual, capitals: :capital_first })
    == "‹T› (capital) comes before ‹t› (small), since capitals go first."
  expect ending("a'", "a’").starts_with("Every pass ties")
}
