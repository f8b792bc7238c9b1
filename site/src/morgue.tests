import test_tabs { BrowserTab, css, wait }
import ./app { open_paper, open_still, text_of }
import ./closeup { shows, shows_call }
import ./darkroom { Closed, Darkroom }
import ./rules/chronicle { after_nights, spelling_out }
import ./rules/library { saved_text }
import ./rules/statues { statue_of }

with test_tabs, Darkroom = Closed {}

fn numbers(tab: BrowserTab) -> Text { tab.texts(css(".lines b")).join(" ").replace("No. ", "") }

fn open_line(tab: BrowserTab, number: Int) {
  tab.click(css(".lines b", text: "No. {number}"))
  wait(500ms)
}

test "MOON's file at dusk, once it's spelled, and from two back issues" {
  set_time_limit(240s)
  tab = open_still([after_nights(1, 43)])
  tab.set_reduced_motion(false)
  tab.reload()
  tab.click("MOON")
  wait(500ms)
  expect numbers(tab) == "30 19 13 10 7 6 3 2"
  expect tab.texts(css(".lines span")) == [
    "GIANT called on the statue: upside down.",
    "ANTS called on the statue: nibbled.",
    "BLOOM called on the statue: in flower.",
    "BROOM called on the statue: askew.",
    "TWIN marked the moon: doubled.",
    "NET marked the moon: netted.",
    "TIDE marked the moon: hung with kelp.",
    "The sign said MOON.",
  ]
  expect text_of(tab, "#file-caption") == "The statue of the moon: in flower, nibbled, upside down."
  expect shows(tab, ".file canvas", portrait.of_statue(statue_of(:moon, [
    :flowering, :nibbled, :upended,
  ])))

  for control in ["Close", "Pause", "Next night", "MOON"] { tab.click(control) }
  expect numbers(tab) == "43 30 19 13 10 7 6 3 2"
  open_line(tab, 10)
  expect text_of(tab, ".dateline").starts_with("No. 10 ") and shows_call(tab, 10)
  tab.click("MOON")
  expect numbers(tab) == "10 7 6 3 2"
  expect text_of(tab, "#file-caption") == "The statue of the moon: netted, doubled, askew."
  open_line(tab, 3)
  tab.click("MOON")
  expect numbers(tab) == "3 2" and tab.is_visible("The moon has no statue yet.")
  expect tab.count(css(".file canvas")) == 0
}

test "eight RAINs have eight lines, and the newest goes back to tonight" {
  tab = open_still([spelling_out(List.filled(8, Word.rain))])
  tab.click("RAIN")
  expect numbers(tab) == "8 7 6 5 4 3 2 1"
  expect tab.texts(css(".lines span"))[0]
    == "The sign said RAIN. RAIN marked an earlier cloud: under an umbrella."
  expect text_of(tab, "#file-caption") == "The statue of the cloud: under an umbrella."
  open_line(tab, 8)
  expect tab.count(css(".file")) == 0 and tab.is_disabled("Later issue")
}

test "a file opens from its word, its statue, its close-up, its relic and the keyboard" {
  tab = open_still([after_nights(1, 10)])
  for (control, word) in [
    ("TIDE", "TIDE"),
    ("The statue of the giant", "GIANT"),
    (css(".close-up button"), "MOON"),
    (css(".listings b", text: "The snowman"), "WINTER"),
  ] {
    tab.click(control)
    expect text_of(tab, "#file-title") == "The file on {word}"
    tab.press("escape")
  }

  for key in ["f", "tab", "enter"] { tab.press(key) }
  expect text_of(tab, "#file-title") == "The file on GIANT"
  for key in ["tab", "tab", "tab", "tab", "enter"] { tab.press(key) }
  expect text_of(tab, ".dateline").starts_with("No. 5 ")
}

test "a word that's still hidden has nothing to tap" {
  tab = open_paper()
  wait(4s)
  expect tab.count(css(".vocabulary button")) == 0
  wait(1s)
  expect text_of(tab, ".vocabulary button") == "RAIN"
}

test "on a phone, a tap on each statue opens its file, and the arrows go along the promenade" {
  set_time_limit(240s)
  city = after_nights(1, 60)
  tab = open_still([city])
  tab.resize(360, 740)
  zoom = tab.bounding_box(css("#photograph")).width / frame_width
  words = Set.of(city.issues.map(issue => issue.word)).keys()
  expect tab.count(css(".statue-buttons button")) == 31
  for plinth, word in words {
    tab.point_at(css(".statue-buttons"), plinth_x(plinth) * zoom, 680.0 * zoom)
    tab.pointer_down()
    tab.pointer_up()
    expect text_of(tab, "#file-title") == "The file on {word.text}"
    tab.click("Close")
  }

  // Thirteen strides of twelve plinths come to the next one along.
  tab.click("The statue of the cloud")
  tab.click("Next statue to the right")
  expect text_of(tab, "#file-title") == "The file on {words[13].text}"
  tab.double_click("Next statue to the left")
  expect text_of(tab, "#file-title") == "The file on {words[18].text}"
  expect not tab.overflows_horizontally(css(".file"))
}

test "on a phone, a line brings its issue into sight" {
  tab = open_still([after_nights(1, 10)])
  (width, height) = each((360, 640), (844, 390))
  tab.resize(width, height)
  tab.click("MOON")
  expect tab.bounding_box(css(".headline")).y < 0.0
  open_line(tab, 3)
  expect tab.bounding_box(css(".headline")).y > 0.0 and tab.is_focused(css(".headline"))
}

test "an open file follows another tab's nights, and closes if its word was never spelled there" {
  tab = open_still([spelling_out([:rain, :moon])])
  tab.click("MOON")
  tab.store(:local, "library", saved_text([spelling_out([:rain, :moon, :tide])]))
  expect numbers(tab) == "3 2"
  tab.store(:local, "library", saved_text([spelling_out([:rain, :grow, :tide])]))
  expect tab.count(css(".file")) == 0
  tab.store(:local, "library", saved_text([spelling_out([:rain, :grow, :tide, :moon])]))
  expect tab.count(css(".file")) == 0
}

test "a file of 10,000 lines draws just those in sight, and its oldest can be reached" {
  set_time_limit(240s)
  tab = open_still([spelling_out(List.filled(10_000, Word.rain))])
  tab.click("RAIN")
  expect numbers(tab).starts_with("10000 9999 ") and tab.count(css(".lines button")) < 100
  tab.scroll_by(css(".file"), 0.0, 1_000_000.0)
  wait(500ms)
  open_line(tab, 1)
  expect text_of(tab, ".dateline").starts_with("No. 1 ")
}
