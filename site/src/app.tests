import test_tabs { css, open_tab }

with test_tabs

test "on a phone, the deciding letter of a long word is in sight" {
  set_time_limit(120s)
  tab = open_tab("/")
  tab.resize(360, 800)
  tab.type("First word", "wasiyuranamipatumarutukishapia")
  tab.type("Second word", "wasiyuranamipatumarutukishapiu")
  deciding = tab.bounding_box(css(".column.deciding"))
  expect deciding.x >= 0.0 and deciding.x + deciding.width <= 360.0
  tab.press("escape")
  tab.click("Glottal stop: last letter")
  expect not tab.overflows_horizontally(css("html"))

  tab.click("Why akari is now before a'i")
  expect 0.0 <= tab.bounding_box(css("#comparison h2")).y < 400.0
}

test "moving a letter by the arrow keys doesn't step the comparison" {
  set_time_limit(120s)
  tab = open_tab("/")
  tab.press_in(css(".letters li:nth-child(2) button"), "space")
  tab.press("left")
  tab.press("space")
  expect tab.texts(css(".letter"))[..2] == ["ch", "a"]
  expect tab.is_visible("Step 22 of 22")
}

test "nothing that's pressed at random breaks the page" {
  set_time_limit(120s)
  tab = open_tab("/")
  tab.run_random_steps(80)
}

test "saved work that can't be read is owned up to" {
  set_time_limit(120s)
  tab = open_tab("/")
  tab.store(:unsent, "dictionary", "[")
  tab.reload()
  expect tab.has_text(css(".alert"), "couldn't be read") and tab.is_visible("invented sample")
}
