import test_tabs { css, wait }
import ./app { open_paper, sign_reads, step_through, text_of }
import ./letters { notice }

with test_tabs

test "a back issue shows the city as it was, and tonight waits with its kept letter" {
  set_time_limit(120s)
  tab = open_paper()
  step_through(tab, 3)
  tab.click("B of BALLROOMS")
  tab.click("Hurry")
  tab.double_click("Earlier issue")
  wait(4s)
  expect sign_reads(tab) == "RAIN" and text_of(tab, ".dateline") == "No. 1 · October 1, 1931"
  expect text_of(tab, ".listings i") == "as it came"
  expect tab.is_disabled("Earlier issue") and tab.count(css(".sign-buttons")) == 0

  tab.click("Later issue")
  expect text_of(tab, ".headline") == "Moon Somewhat Closer Than Usual"
  tab.click("Back to tonight")
  expect text_of(tab, ".dateline").starts_with("No. 3 ") and notice(tab).starts_with("Keeping B,")
  expect tab.is_disabled("Later issue") and tab.count(css(".sign-buttons")) == 1
}

test "the rack is empty on the first night" {
  tab = open_paper()
  tab.click("Back issues")
  expect tab.is_visible("This is our first issue. It will be filed here in the morning.")
  expect tab.is_disabled("Older") and tab.is_disabled("Newer")
}

test "the rack has every past issue, newest first, and opens the one that's picked" {
  tab = open_paper()
  step_through(tab, 12)
  tab.click("Back issues")
  covers = tab.texts(css(".cover small"))
  expect covers.size == 9 and covers[0].starts_with("No. 11 ") and covers[8] == "No. 3 · TIDE"
  tab.click("Older")
  expect text_of(tab, ".cover small") == "No. 2 · MOON | No. 1 · RAIN" and tab.is_disabled("Older")
  tab.click(css(".cover b", text: "Moon Somewhat Closer Than Usual"))
  wait(500ms)
  expect sign_reads(tab) == "MOON" and tab.count(css(".cover")) == 0
}

test "the keys pause, step and leaf, and stop at either end" {
  tab = open_paper()
  for key in ["p", "n", "n", "left", "left", "left", "n"] { tab.press(key) }
  expect text_of(tab, ".dateline").starts_with("No. 1 ")
  for _ in 0..3 { tab.press("right") }
  expect text_of(tab, ".dateline").starts_with("No. 2 ")
}
