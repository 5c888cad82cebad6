const usual = Convention { letters: ["a", "aa", "c", "ch", "h", "i", "ɨ", "n", "ñ", "p", "u"] }

// Whether each word comes strictly before the next.
fn ascends(words: Str, convention: Convention) -> Bool {
  keys = words.split_text(", ").list().map(word => key_of(word, convention))
  every at in 1..keys.size { keys[at - 1] < keys[at] }
}

fn key_of(spelling: Str, convention: Convention) -> SortKey {
  read_word(Word { spelling }, Alphabet(convention)).sort_key
}

test "letters go in the committee's order, and not the computer's" {
  expect ascends("au, aa, cu, cha, ha, iu, ɨa, nu, ña", usual)
}

test "marks and capitals only count when the letters tie" {
  expect ascends("pa, Pa, pá, Pá, pà, pã, pã\u{301}, paca, pi", usual)
}

test "it matters which half of a long letter has the mark" {
  expect ascends("aa, aá, aà, áa, áá, àa", usual)
}

test "a tone and a nasal mark may be typed in either order" {
  expect key_of("a\u{303}\u{301}", usual) == key_of("a\u{301}\u{303}", usual)
}

test "tone can be weighed before nasality" {
  expect ascends("pa, pã, pá, pã\u{301}", Convention { ..usual, mark_order: :tone_first })
}

test "marks can be read from either end" {
  expect ascends("papa, papá, pápa, pápá", usual)
  expect ascends("papa, pápa, papá, pápá", Convention { ..usual, direction: :from_end })
  expect ascends("papA, Papa, pi", Convention { ..usual, direction: :from_end })
}

test "reading from the end also starts at the end of a long letter" {
  backward = Convention { ..usual, direction: :from_end }
  expect ascends("aa, áa, àa, aá, áá, aà, ãa, aã", backward)

  // Marks that make new letters are part of the first pass, which always reads from the start.
  expect ascends("aa, aá, áa", Convention { ..backward, tone: :own_letter })
}

test "a marked letter can be a letter of its own, just after the plain one" {
  expect ascends("pa, pá, pau, pã, pãa, pi", Convention { ..usual, nasal: :own_letter })
  expect ascends("pa, pã, pau, pá, páu, pà, pi", Convention { ..usual, tone: :own_letter })
  both = Convention { ..usual, nasal: :own_letter, tone: :own_letter }
  expect ascends("pau, páu, pã", both)
  expect ascends("pau, pãu, pá", Convention { ..both, mark_order: :tone_first })
}

test "marks can be ignored" {
  expect key_of("pá", Convention { ..usual, tone: :ignored })
    == key_of("pa", Convention { ..usual, tone: :ignored })
  expect ascends("pã, Pa, pá, ñu", Convention {
    ..usual,
    letters: ["a", "p", "ñ", "u"],
    nasal: :ignored,
  })
}

test "the glottal stop can count in four ways" {
  expect ascends("pa, pa'u, paca, pau", Convention { ..usual, glottal: :first_letter })
  expect ascends("pa, pau, pa'a, pi", Convention { ..usual, glottal: :last_letter })
  expect ascends("pai, pai', pa'i, pái, pau", Convention { ..usual, glottal: :tie_break })
  ignoring = Convention { ..usual, glottal: :ignored }
  expect key_of("pa’i", ignoring) == key_of("pai", ignoring)
}

test "a glottal stop that is in the alphabet keeps that place" {
  expect ascends("a, ’, i", Convention { letters: ["a", "'", "i"], glottal: :ignored })
}

test "capitals can come first" {
  expect ascends("CHa, Cha, cha, Chá", Convention { ..usual, capitals: :capital_first })
}

test "a glottal stop that breaks ties can be a capital" {
  expect ascends("ꞌa, ꞌA, Ꞌa, ꞌá", usual)
  expect ascends("Ꞌa, ꞌA, ꞌa", Convention { ..usual, capitals: :capital_first })
}

test "spaces and hyphens come before every letter, or are passed over" {
  expect ascends("pa i, pa-u, pa'a, paca", Convention { ..usual, glottal: :first_letter })
  expect ascends("paca, pa i, pa-u", Convention { ..usual, spaces: :ignored })
}

test "what isn't declared still counts, after everything that is" {
  expect ascends("p, pu, p', p7, pâ, pä, px", Convention { ..usual, glottal: :last_letter })
}

test "a mark that the alphabet writes on the same base is part of an undeclared character" {
  expect ascends("n\u{302}u, ñ\u{302}a, ñ\u{302}\u{301}a, ñ\u{302}u", usual)

  // Inside a long letter, it's no more part of the character than it would be of a declared o.
  expect ascends("õa, ou", Convention { ..usual, letters: usual.letters + ["õi"] })
}

test "an accent on a glottal sign, a space or a hyphen makes it undeclared as a whole" {
  sign = each("'", " ", "-")
  expect ascends("pu, p{sign}\u{300}u, p{sign}\u{301}a", Convention { ..usual, tone: :ignored })
}

const by_letters = Convention { ..usual, affixes: :by_letters }

test "an affix is filed as it's written, or from its first letter to its last" {
  expect ascends("-pu, a, pa, pa i, pa-u, paca", usual)
  expect ascends("a, pa-, -pa i, pa-u, paca, - pu", by_letters)
}

test "a glottal stop ends what's passed over, and a word with no letter is filed as written" {
  expect ascends("-', -, --, '-u, -a", Convention { ..by_letters, glottal: :ignored })
  expect ascends("-, -'u, a", Convention { ..by_letters, glottal: :first_letter })
}

test "an undeclared character is never passed over, and ends what is" {
  expect ascends("a, a x, ai, a=, -u, =a, -x, x-u, -xa", by_letters)
}

test "a hyphen that's a letter or a glottal stop isn't passed over" {
  expect ascends("a, u, -a", Convention { ..by_letters, letters: ["a", "u", "-"] })
  expect ascends("a, u, -a", Convention {
    ..by_letters,
    glottal_signs: ['-'],
    glottal: :last_letter,
  })
}

test "what's passed over breaks ties last, whether or not spaces and hyphens count" {
  convention = Convention { ..by_letters, spaces: each(:before_letters, :ignored) }
  expect ascends("pa, pa-, -pa, -pa-, Pa, -Pa-, pa', pá, -pá, paca", convention)
  expect ascends("', '-, -', -'-", Convention { ..convention, glottal: :ignored })
  expect key_of("- pa--", convention) == key_of("-pa-", convention)
}
