import test_tabs { BrowserTab, css, open_tab, wait }
import ./reader {
  lightness, notice, open_at_dusk, open_paper, open_still, save_elsewhere, sign_reads, step_through,
  text_of,
}
import ./rules/chronicle { after_nights }

with test_tabs

test "the README's example: keeping G and W after RAIN brings GROW, which swells the cloud" {
  set_time_limit(120s)
  tab = open_paper()
  wait(5s)
  expect sign_reads(tab) == "RAIN"
  expect text_of(tab, ".headline") == "Rain Follows Sign; Coincidence, Says Mayor"
  tab.click("Pause")

  for letter in ["G of GRAND", "W of WINTER"] {
    tab.click(css(".sign-buttons [aria-label='{letter}']"))
  }

  expect notice(tab) == "Keeping G and W, so tomorrow will be GROW."

  tab.click("Next night")
  expect text_of(tab, ".headline") == "City Reports Healthy Growth"
  expect text_of(tab, ".listings b") == "The watering can | The cloud"
  expect text_of(tab, ".story").ends_with("The cloud has ripened to an awkward size.")
}

test "the sign dies down to RAIN, and the next night to MOON" {
  set_time_limit(120s)
  tab = open_paper()
  wait(1s)
  expect sign_reads(tab) == "GRANDMETROPOLITANHOTELANDWINTERBALLROOMS"
  wait(5s)
  expect sign_reads(tab) == "RAIN"
  wait(26s)
  expect sign_reads(tab) == "MOON"
}

test "the paper says nothing of the rain until the sign has" {
  tab = open_paper()
  wait(3s)
  expect text_of(tab, ".headline") == "Hotel Sign Flickers; No Cause for Concern"
  expect tab.is_visible("Nothing unusual, so far.") and not tab.screen().contains("RAIN")
  wait(3s)
  expect text_of(tab, ".headline") == "Rain Follows Sign; Coincidence, Says Mayor"
  expect text_of(tab, ".story").starts_with("Tonight the sign said RAIN.")
}

test "the moon comes only after its word, and the next night's flood reflects it" {
  set_time_limit(120s)
  tab = open_paper()
  tab.click("Next night")
  wait(7s)
  expect sign_reads(tab) == "MOON" and lightness(tab, 885.0, 320.0) < 130
  wait(6s)
  expect lightness(tab, 885.0, 320.0) > 190 and lightness(tab, 885.0, 610.0) < 90
  step_through(tab, 1)
  expect sign_reads(tab) == "TIDE" and lightness(tab, 885.0, 610.0) > 120
  expect text_of(tab, ".dateline") == "No. 3 · October 3, 1931"
  expect text_of(tab, ".listings b") == "The steamer | The moon | The cloud"
  expect text_of(tab, ".listings i") == "as it came | hung with kelp | haloed"
  expect text_of(tab, ".listings small") == "5 more nights | 4 more nights | 3 more nights"
}

test "Hurry makes a night pass in under seven seconds, and Pause holds it" {
  set_time_limit(120s)
  tab = open_paper()
  tab.click("Hurry")
  wait(14s)
  expect text_of(tab, ".dateline").starts_with("No. 3 ")
  tab.click("Pause")
  wait(1m)
  expect text_of(tab, ".dateline").starts_with("No. 3 ")
  expect tab.attribute("Hurry", "aria-pressed") == "false"
}

test "Next night goes on by one night for each press, and Pause calls off the rest" {
  set_time_limit(120s)
  tab = open_paper()
  tab.double_click("Next night")
  wait(6s)
  expect text_of(tab, ".dateline").starts_with("No. 3 ")
  tab.click("Next night")
  tab.double_click("Pause")
  wait(4s)
  expect text_of(tab, ".dateline").starts_with("No. 3 ")
}

// Holds a key down for long enough that it repeats this many times.
fn hold(tab: BrowserTab, key: Str, repeats: Int) {
  tab.key_down(key)
  for _ in 0..repeats { tab.key_repeat(key) }
  tab.key_up(key)
}

test "leaning on N goes on by just one night" {
  set_time_limit(120s)
  tab = open_paper()
  hold(tab, "n", 15)
  wait(5s)
  expect text_of(tab, ".dateline").starts_with("No. 2 ")
}

test "holding any key that sets the pace does just what pressing it does" {
  set_time_limit(480s)
  (button, shortcut) = each(("Pause", "p"), ("Hurry", "h"), ("Next night", "n"))
  key = each(shortcut, "enter")
  (pressed, held) = (open_tab("/", browser: "pressed"), open_tab("/", browser: "held"))
  for (tab, repeats) in [(pressed, 0), (held, 3)] {
    tab.set_frame_rate(4)
    tab.focus(button)
    hold(tab, key, repeats)
  }

  wait(4s)
  for part in [".dateline", "[aria-pressed=true]"] {
    expect text_of(held, part) == text_of(pressed, part)
  }
}

test "holding an arrow leafs through the issues" {
  tab = open_still([after_nights(1, 9)])
  hold(tab, "left", 4)
  hold(tab, "right", 1)
  expect text_of(tab, ".dateline").starts_with("No. 6 ")
}

test "someone who asks for less motion gets a still of the finished photograph" {
  tab = open_paper()
  tab.set_reduced_motion(true)
  tab.reload()
  wait(30s)
  expect sign_reads(tab) == "RAIN" and tab.attribute("Pause", "aria-pressed") == "true"
}

test "the page fits a phone, and a paused photograph is printed again at its new size" {
  tab = open_paper()
  step_through(tab, 2)
  tab.resize(360, 740, pixel_ratio: 3.0)
  wait(500ms)
  expect not tab.overflows_horizontally(css("html")) and sign_reads(tab) == "MOON"
}

test "at dusk the headlines come round weekly, and a word that's still to come is its initial" {
  tab = open_at_dusk(after_nights(1, 3))
  expect text_of(tab, ".headline") == "Quiet Night Expected"
  expect text_of(tab, "#tally") == "Words on record: 2 of 31"
  words = tab.texts(css(".vocabulary li"))
  expect words[..3] == ["A···", "B····", "B····"]
  expect words[14..18] == ["M···", "M···", "MOON", "M····"]
  expect words[23..27] == ["P·····", "RAIN", "T··", "T···"]

  save_elsewhere(tab, after_nights(1, 8))
  expect text_of(tab, ".dateline").starts_with("No. 8 ")
  expect text_of(tab, ".headline") == "Hotel Sign Flickers; No Cause for Concern"
}
