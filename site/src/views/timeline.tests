import test_tabs { BrowserTab, css, open_tab, wait }

import ../looking { narration }

with test_tabs

fn place(tab: BrowserTab) -> Text {
  tab.texts(css("[aria-current=step] .title, .steps .count")).join(": ")
}

test "the timeline has a bead for each step, and leaves out the passes that aren't needed" {
  set_time_limit(120s)
  tab = open_tab("/")
  expect place(tab) == "Tone marks: Step 22 of 22"
  expect tab.count(css(".chapter .bead")) == 22
  expect tab.texts(css(".chapter[disabled] .title")) == ["Glottal stops", "Capitals"]
  tab.click(css(".title", text: "Nasal marks"))
  expect place(tab) == "Nasal marks: Step 13 of 22"
  expect tab.count(css(".bead.reached")) == 13
  tab.click("Back")
  expect narration(tab) == "The letters tie all the way, so now the nasal marks are weighed."
  tab.click("Deciding moment")
  expect place(tab) == "Tone marks: Step 22 of 22" and tab.is_disabled("Next")
}

test "the arrow keys step, and stop at each end" {
  set_time_limit(120s)
  tab = open_tab("/")
  tab.press("right")
  tab.press("left")
  expect place(tab) == "Tone marks: Step 21 of 22"
  tab.click(css(".title", text: "Split"))
  tab.press("left")
  tab.click("Next")
  expect place(tab) == "Split: Step 2 of 22"
  tab.press_in("First word", "left")
  expect place(tab) == "Split: Step 2 of 22"
}

test "playing can be paused, and stops by itself at the deciding moment" {
  set_time_limit(120s)
  tab = open_tab("/")
  tab.click("Play from the start")
  wait(4s)
  tab.click("Pause")
  wait(10s)
  expect place(tab) == "Split: Step 3 of 22"
  tab.click("Play")
  wait(1m)
  expect place(tab) == "Tone marks: Step 22 of 22" and tab.is_visible("Play from the start")
}

test "choosing another word stops the playing" {
  set_time_limit(120s)
  tab = open_tab("/")
  tab.click("Play from the start")
  tab.type("First word", "a")
  expect place(tab) == "Letters: Step 6 of 6" and tab.is_visible("Play from the start")
}

test "the pass for affixes is on one line with the others" {
  set_time_limit(120s)
  tab = open_tab("/")
  tab.resize(1280, 900)
  tab.click("Affixes: by their letters")
  tops = tab.bounding_boxes(css(".timeline li")).map(box => box.y)
  expect tops.size == 7 and tops.all(top => top == tops[0])
}
