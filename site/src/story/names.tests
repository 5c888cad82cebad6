test visible {
  ""                 => ""
  "ã\u{301}"         => "ã\u{301}"
  " "                => "␣"
  "\u{a0}"           => "U+00A0"
  "\u{301}"          => "◌\u{301}"
  " \u{301}"         => "␣\u{301}"
  "\u{200b}\u{301}"  => "U+200B◌\u{301}"
  "a\u{34f}"         => "aU+034F"
  "a\u{fe0f}\u{301}" => "aU+FE0F◌\u{301}"
}

test "every character is drawn or named" (text: Text) {
  shown = visible(text)
  for character in text.chars {
    drawn = if character == ' ' { "␣" } else { "{character}" }
    expect shown.contains(drawn) or shown.contains("U+{Int(character).hex(4).upper_ascii()}")
  }
}
