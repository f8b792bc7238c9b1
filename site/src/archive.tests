import test_tabs { BrowserTab, becomes_true, css, wait }
import ./darkroom { Closed, Darkroom, print_for, shows_last_mark }
import ./mishaps { Mishaps, NoMishaps }
import ./reader {
  notice, open_at_dusk, open_paper, open_still, save_elsewhere, sign_reads, step_through, text_of,
}
import ./rules/chronicle { after_nights }

with test_tabs, Darkroom = Closed {}, Mishaps = NoMishaps {}

test "a back issue shows the city as it was, and tonight waits with its kept letter" {
  set_time_limit(120s)
  tab = open_paper()
  step_through(tab, 3)
  tab.click("B of BALLROOMS")
  tab.click("Hurry")
  tab.double_click("Earlier issue")
  wait(4s)
  expect sign_reads(tab) == "RAIN" and text_of(tab, ".dateline") == "No. 1 · October 1, 1931"
  expect text_of(tab, ".listings i") == "as it came"
  expect tab.is_disabled("Earlier issue") and tab.count(css(".sign-buttons")) == 0

  tab.click("Later issue")
  expect text_of(tab, ".headline") == "Moon Somewhat Closer Than Usual"
  tab.click("Back to tonight")
  expect text_of(tab, ".dateline").starts_with("No. 3 ") and notice(tab).starts_with("Keeping B,")
  expect tab.is_disabled("Later issue") and tab.count(css(".sign-buttons")) == 1
}

test "a kept letter's night doesn't go by behind the rack" {
  set_time_limit(120s)
  tab = open_paper()
  for control in ["B of BALLROOMS", "Hurry", "Back issues"] { tab.click(control) }
  wait(8s)
  tab.click("Close")
  expect text_of(tab, ".dateline").starts_with("No. 1 ") and notice(tab).starts_with("Keeping B,")
}

type Distraction = back_issue | rack | file | another_tab

test "the night waits while it's out of sight, at any pace, and then goes on" {
  set_time_limit(480s)
  distraction = each(Distraction.back_issue, :rack, :file, :another_tab)
  tab = open_paper()
  save_elsewhere(tab, after_nights(1, 2))
  if each(none, "Hurry", "Next night") is some(button) { tab.click(button) }
  match distraction {
    :back_issue => tab.click("Earlier issue")
    :rack => tab.click("Back issues")
    :file => tab.click("RAIN")
    :another_tab => tab.hide()
  }

  wait(5s)
  match distraction {
    :back_issue => tab.click("Back to tonight")
    :rack | :file => tab.press("escape")
    :another_tab => tab.show()
  }

  expect text_of(tab, ".seen") == "RAIN"
  expect becomes_true(6s, () => text_of(tab, "#caption").ends_with("reading MOON."))
}

test "the rack is empty on the first night" {
  tab = open_paper()
  tab.click("Back issues")
  expect tab.is_visible("This is our first issue. It will be filed here in the morning.")
  expect tab.is_disabled("Older") and tab.is_disabled("Newer")
}

test "the rack has every past issue, newest first, and opens the one that's picked" {
  tab = open_paper()
  step_through(tab, 12)
  tab.click("Back issues")
  covers = tab.texts(css(".cover small"))
  expect covers.size == 9 and covers[0].starts_with("No. 11 ") and covers[8] == "No. 3 · TIDE"
  tab.click("Older")
  expect text_of(tab, ".cover small") == "No. 2 · MOON | No. 1 · RAIN" and tab.is_disabled("Older")
  tab.click(css(".cover b", text: "Moon Somewhat Closer Than Usual"))
  wait(500ms)
  expect sign_reads(tab) == "MOON" and tab.count(css(".cover")) == 0
}

test "each cover has its own night's photograph and headline, even at dusk" {
  set_time_limit(240s)
  city = after_nights(1, 4)
  tab = open_at_dusk(city)
  tab.click("Pause")
  tab.click("Back issues")
  wait(500ms)
  expect tab.texts(css(".cover b")) == [
    "Avenues Navigable, Officials Stress",
    "Moon Somewhat Closer Than Usual",
    "Rain Follows Sign; Coincidence, Says Mayor",
  ]
  for night in 0..3 {
    cover = css(".cover:nth-child({3 - night}) canvas")
    print = print_for(tab, cover, city.issues[..=night])
    expect print.is_shown(tab, cover)
    if night > 0 {
      expect not print.is_shown(tab, css(".cover:last-child canvas"))
    }
  }
}

test "the front page shows tonight's photograph, and a back issue shows its own" {
  set_time_limit(240s)
  city = after_nights(1, 8)
  tab = open_still([city])
  canvas = css("#photograph")
  for night in reverse 5..8 {
    wait(500ms)
    print = print_for(tab, canvas, city.issues[..=night])
    expect print.is_shown(tab, canvas)
    tab.click("Earlier issue")
  }
}

test "the oak still has its nest when No. 150 is opened as a back issue" {
  set_time_limit(240s)
  city = after_nights(1, 152)
  tab = open_still([city])
  tab.double_click("Earlier issue")
  wait(500ms)
  expect text_of(tab, ".dateline").starts_with("No. 150 ")
  expect shows_last_mark(tab, css("#photograph"), city.issues[..150])
}

test "each time that the browser wipes the canvases, they get their own photographs back" {
  set_time_limit(240s)
  city = after_nights(1, 8)
  for _ in 0..2 { Mishaps.next.answer_next(:wiped_canvases) }
  tab = open_still([city])
  tab.click("Back issues")
  wait(3s)
  for (canvas, night) in [(css("#photograph"), 7), (css(".cover:first-child canvas"), 6)] {
    print = print_for(tab, canvas, city.issues[..=night])
    expect print.is_shown(tab, canvas)
  }
}

test "the keys pause, step and leaf, and stop at either end" {
  tab = open_paper()
  for key in ["p", "n", "n", "left", "left", "left", "n"] { tab.press(key) }
  expect text_of(tab, ".dateline").starts_with("No. 1 ")
  for _ in 0..3 { tab.press("right") }
  expect text_of(tab, ".dateline").starts_with("No. 2 ")
}

fn enter_issue_number(tab: BrowserTab, number: Str) {
  tab.type("Issue number", number)
  tab.press_in("Issue number", "enter")
}

test "a saved city has its calls, and the rack opens any of its issues by number" {
  set_time_limit(240s)
  tab = open_still([after_nights(1, 420)])
  expect text_of(tab, ".story").contains("PEAR also called on the statue of the eel")
  expect text_of(tab, "#close-up-caption") == "The statue of the eel: nibbled, asleep, swollen."

  tab.click("Back issues")
  enter_issue_number(tab, "150")
  expect text_of(tab, ".dateline").starts_with("No. 150 ") and tab.count(css(".rack")) == 0
  expect text_of(tab, "#close-up-caption")
    == "The statue of the flower: haloed, electrified, in a nest."

  tab.click("Back issues")
  for number in ["0", "421", "1.5", "moon", ""] {
    enter_issue_number(tab, number)
    expect text_of(tab, ".finder p") == "We have no such issue. Ask for a number from 1 to 420."
    expect text_of(tab, ".dateline").starts_with("No. 150 ")
  }

  tab.type("Issue number", "420")
  expect text_of(tab, ".finder p") == ""
  tab.click("Open")
  expect text_of(tab, ".dateline").starts_with("No. 420 ") and tab.is_disabled("Later issue")
}
