import ../fixtures { usual, walk_of, with_letters }
import ../rules/convention { Convention, Glottal }

fn ruled(first: Str, second: Str, convention: Convention = usual) -> Text {
  walk = walk_of(first, second, convention: convention)
  rungs(walk, :weigh(walk.last_step())).map(rung_text).join(" ")
}

fn rung_text(rung: Rung) -> Text {
  "{rung.label}{if rung.has_first { "¹" } else { "" }}{if rung.has_second { "²" } else { "" }}"
}

expect ruled("tsa", "aa") == "a aa² i s t ts¹"
expect ruled("a t", "ax") == "␣¹ a aa i s t ts undeclared²"

expect ruled("'", "i", convention: Convention { ..usual, glottal: :last_letter })
  == "a aa i² s t ts ʼ¹"

expect ruled("aà", "aá") == "no mark acute² grave¹"
expect ruled("a", "ã") == "no mark¹ tilde²"
expect ruled("a", "a'") == "no stop glottal stop²"
expect ruled("a", "A") == "small¹ capital²"

expect ruled("a", "A", convention: Convention { ..usual, capitals: :capital_first })
  == "capital² small¹"

expect ruled("áa", "aà", convention: Convention { ..usual, direction: :from_end })
  == "no mark¹ acute grave²"

test "the ruler for affixes has the place of each whole word" {
  by_letters = Convention { ..usual, affixes: :by_letters }
  expect ruled("a-", "a", convention: by_letters) == "bare² at the end¹ at the start at both ends"
  expect ruled("-a", "-a-", convention: by_letters) == "bare at the end at the start¹ at both ends²"
}

test "a glottal stop that's in the alphabet is on the ruler just there" {
  convention = Convention { letters: ["a", "'", "i"], glottal: :first_letter }
  expect ruled("'", "i", convention: convention) == "a '¹ i²"
}

test "the letters on the ruler are in the order that they're stepped in" {
  letters = each("a i", "' a", "a ’", "i ꞌ a", "k k' a")
  convention = with_letters(letters, choices: Convention { glottal: each(Glottal.all) })
  shown = rungs(walk_of("a", "a", convention: convention), :cut(0))
  for at in 1..shown.size {
    expect walk_of(shown[at - 1].label, shown[at].label, convention: convention).order() == :first
  }
}

test "however a glottal sign is declared or marked, neither its caption nor its rung denies it" {
  convention = with_letters(each("a k", "a ’ k", "a k k'", "a ʼk k", "a k a'a"))
  sign = "{each(["'", "’", "ʼ", "Ꞌ"])}{each(["", "\u{301}", "\u{303}", "\u{302}"])}"
  walk = walk_of("k{sign}a{sign}a{sign}k", "k{sign}a{sign}a{sign}k", convention: convention)
  for frame in walk.frames() {
    :weigh(step) = frame else continue
    if walk.passes[step.pass] != :glottal { continue }
    piece = walk.piece(:first, step) else continue
    wanted = match (piece.text().contains(sign), piece.kind) {
      (false, _) => "no stop"
      (true, :letter(_)) => "counted as a letter"
      (true, :undeclared) => caption(piece, :letters, walk.alphabet)
      (true, _) => "glottal stop"
    }

    expect caption(piece, :glottal, walk.alphabet) == wanted
    expect rungs(walk, frame).filter(rung => rung.has_first).map(rung => rung.label) == [wanted]
  }
}
