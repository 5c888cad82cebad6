import test_tabs { css, open_tab }

import ../looking { first_words, narration, open_own, ten_letters }

test "undeclared characters are listed until each is declared" with test_tabs {
  set_time_limit(120s)
  tab = open_tab("/")
  expect tab.texts(css(".character, .uses")) == ["f", "in 1 word", "ê", "in 1 word"]
  tab.click("Flagged 2")
  expect first_words(tab, 9) == "kafé, pêru"

  tab.click("Declare ê as a tone mark")
  expect tab.texts(css(".signs dd"))[0] == "á à â" and first_words(tab, 9) == "kafé"

  tab.click("Declare f as a letter")
  expect tab.texts(css(".letter")).last() == "f" and tab.count(css(".flags")) == 0
  expect tab.is_visible("Every character is declared.")
}

// A language that has no o, though its loanwords do.
const without_o = "a e i k m p r s t u"
const loanwords = "kóma\nkoma\nkosa\nkóka\nmáka\nmaku\nkòta"

test "tone on an undeclared letter only counts when the letters tie" with test_tabs {
  set_time_limit(120s)
  tab = open_own(without_o, loanwords)
  expect first_words(tab, 9) == "kóka, koma, kóma, kosa, kòta, máka, maku"
  expect tab.is_visible("Flagged 5")
  tab.click("Why koma is after kóka")
  expect narration(tab) == "‹k› (letter 4) comes before ‹m› (letter 5) in the alphabet."
  tab.click("Why kóma is after koma")
  expect narration(tab) == "‹o› (no tone) comes before ‹ó› (acute) in the order of the tone marks."
  expect tab.texts(css(".ruler .has-first, .ruler .has-second")) == ["no mark", "acute"]
}

test "tone on an undeclared letter can make a new letter, or be ignored" with test_tabs {
  set_time_limit(120s)
  tab = open_own(without_o, loanwords)
  tab.click("Tone marks: make new letters")
  expect first_words(tab, 9) == "koma, kosa, kóka, kóma, kòta, maku, máka"
  tab.click("Tone marks: ignored")
  expect first_words(tab, 9) == "kóka, kóma, koma, kosa, kòta, máka, maku"
  tab.click("Why koma is now after kóma")
  expect narration(tab).starts_with("Every pass ties")
}

test "nasal and tone marks on an undeclared letter are weighed in turn" with test_tabs {
  set_time_limit(120s)
  tab = open_own(without_o, "kõma\nkóma\nkoma\nkõka")
  expect first_words(tab, 9) == "kõka, koma, kóma, kõma"
  tab.click("Weigh first: tone marks")
  expect first_words(tab, 9) == "kõka, koma, kõma, kóma"
}

test "an undeclared accent goes after every letter, and a tone on it breaks ties" with test_tabs {
  set_time_limit(120s)
  tab = open_own(without_o, "pêru\npera\npuma\npếka\npêka\npêma")
  expect first_words(tab, 9) == "pera, puma, pêka, pếka, pêma, pêru"
  expect tab.texts(css(".character, .uses")) == ["ê", "in 4 words"]
  expect tab.texts(css(".flags button"))
    == ["It's a letter", "It's a tone mark", "It's a nasal mark"]
}

test "a letter is flagged once, and declared without its tones" with test_tabs {
  set_time_limit(120s)
  tab = open_own(without_o, loanwords)
  expect tab.texts(css(".character, .uses")) == ["o", "in 5 words"]
  expect tab.texts(css(".headword mark")) == ["ó", "o", "ó", "o", "ò"]
  tab.click("Declare o as a letter")
  expect tab.texts(css(".letter")).join(" ") == "a e i k m p r s t u o"
  expect tab.is_visible("Flagged 0") and tab.is_visible("Moved 0")
}

test "a comma and a no-break space are flagged, and can't be declared" with test_tabs {
  set_time_limit(120s)
  tab = open_own(ten_letters, "ka,ma\nka\u{a0}ma\nka ma\nkaya")
  expect first_words(tab, 9) == "ka ma, kaya, ka,ma, kaU+00A0ma"
  expect tab.texts(css(".character, .uses")) == [",", "in 1 word", "U+00A0", "in 1 word"]
  expect tab.count(css(".flags button")) == 0
}
