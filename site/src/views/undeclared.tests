import test_tabs { css, open_tab }

import ../looking { first_words }

test "undeclared characters are listed until each is declared" with test_tabs {
  set_time_limit(120s)
  tab = open_tab("/")
  expect tab.texts(css(".character, .uses")) == ["f", "in 1 word", "ê", "in 1 word"]
  tab.click("Flagged 2")
  expect first_words(tab, 9) == "kafé, pêru"

  tab.click("Declare ê as a tone mark")
  expect tab.texts(css(".signs dd"))[0] == "á à â" and first_words(tab, 9) == "kafé"

  tab.click("Declare f as a letter")
  expect tab.texts(css(".letter")).last() == "f" and tab.count(css(".flags")) == 0
  expect tab.is_visible("Every character is declared.")
}
