import test_tabs { BrowserTab, css, wait }
import ./darkroom { Closed, Darkroom, is_gold, is_red, print_portraits, shows_call, shows_portrait }
import ./reader {
  ask_button, invitation, notice, open_at_dusk, open_paper, open_still, request, save_elsewhere,
  sign_reads, text_of, zoom_of,
}
import ./rules/chronicle { after_nights, spelling_out, words_of }
import ./rules/library { saved_text }
import ./rules/statues { statue_of }

with test_tabs, Darkroom = Closed {}

fn numbers(tab: BrowserTab) -> Text { tab.texts(css(".lines b")).join(" ").replace("No. ", "") }

fn open_line(tab: BrowserTab, number: Int) {
  tab.click(css(".lines b", text: "No. {number}"))
  wait(500ms)
}

test "MOON's file at dusk, once it's spelled, and from two back issues" {
  set_time_limit(240s)
  tab = open_at_dusk(after_nights(1, 43))
  tab.click("MOON")
  wait(500ms)
  expect numbers(tab) == "30 19 13 10 7 6 3 2"
  expect tab.texts(css(".lines span")) == [
    "GIANT called on the statue: upside down.",
    "ANTS called on the statue: nibbled.",
    "BLOOM called on the statue: in flower.",
    "BROOM called on the statue: askew.",
    "TWIN marked the moon: doubled.",
    "NET marked the moon: netted.",
    "TIDE marked the moon: hung with kelp.",
    "The sign said MOON.",
  ]
  expect text_of(tab, "#file-caption") == "The statue of the moon: in flower, nibbled, upside down."
  expect shows_portrait(
    tab,
    css(".file canvas"),
    portrait.of_statue(statue_of(:moon, [:flowering, :nibbled, :upended])),
  )

  for control in ["Close", "Pause", "Next night", "MOON"] { tab.click(control) }
  expect numbers(tab) == "43 30 19 13 10 7 6 3 2"
  open_line(tab, 10)
  expect text_of(tab, ".dateline").starts_with("No. 10 ") and shows_call(tab, 10)
  tab.click("MOON")
  expect numbers(tab) == "10 7 6 3 2"
  expect text_of(tab, "#file-caption") == "The statue of the moon: netted, doubled, askew."
  open_line(tab, 3)
  tab.click("MOON")
  expect numbers(tab) == "3 2" and tab.is_visible("The moon has no statue yet.")
  expect tab.count(css(".file canvas")) == 0
}

test "eight RAINs have eight lines, and the newest goes back to tonight" {
  tab = open_still([spelling_out(List.filled(8, Word.rain))])
  tab.click("RAIN")
  expect numbers(tab) == "8 7 6 5 4 3 2 1"
  expect tab.texts(css(".lines span"))[0]
    == "The sign said RAIN. RAIN marked an earlier cloud: under an umbrella."
  expect text_of(tab, "#file-caption") == "The statue of the cloud: under an umbrella."
  open_line(tab, 8)
  expect tab.count(css(".file")) == 0 and tab.is_disabled("Later issue")
}

test "a file opens from its word, its statue, its close-up, its relic and the keyboard" {
  tab = open_still([after_nights(1, 10)])
  for (control, word) in [
    ("TIDE", "TIDE"),
    ("The statue of the giant", "GIANT"),
    (css(".close-up button"), "MOON"),
    (css(".listings b", text: "The snowman"), "WINTER"),
  ] {
    tab.click(control)
    expect text_of(tab, "#file-title") == "The file on {word}"
    tab.press("escape")
  }

  for key in ["f", "tab", "enter"] { tab.press(key) }
  expect text_of(tab, "#file-title") == "The file on GIANT"
  for key in ["tab", "tab", "tab", "tab", "tab", "enter"] { tab.press(key) }
  expect text_of(tab, ".dateline").starts_with("No. 5 ")
}

test "a word that's still hidden has nothing to tap" {
  tab = open_paper()
  wait(4s)
  expect tab.count(css(".vocabulary button")) == 0
  wait(1s)
  expect text_of(tab, ".vocabulary button") == "RAIN"
}

test "on a phone, a tap on each statue opens its file, and the arrows go along the promenade" {
  set_time_limit(240s)
  city = after_nights(1, 60)
  tab = open_still([city])
  tab.resize(360, 740)
  zoom = zoom_of(tab)
  words = Set.of(words_of(city)).keys()
  expect tab.count(css(".statue-buttons button")) == 31
  for plinth, word in words {
    tab.point_at(css(".statue-buttons"), plinth_x(plinth) * zoom, 680.0 * zoom)
    tab.pointer_down()
    tab.pointer_up()
    expect text_of(tab, "#file-title") == "The file on {word.text}"
    tab.click("Close")
  }

  // Thirteen strides of twelve plinths come to the next one along.
  tab.click("The statue of the cloud")
  tab.click("Next statue to the right")
  expect text_of(tab, "#file-title") == "The file on {words[13].text}"
  tab.double_click("Next statue to the left")
  expect text_of(tab, "#file-title") == "The file on {words[18].text}"
  expect not tab.overflows_horizontally(css(".file"))
}

test "on a phone, a line brings its issue into sight" {
  tab = open_still([after_nights(1, 10)])
  (width, height) = each((360, 640), (844, 390))
  tab.resize(width, height)
  tab.click("MOON")
  expect tab.bounding_box(css(".headline")).y < 0.0
  open_line(tab, 3)
  expect tab.bounding_box(css(".headline")).y > 0.0 and tab.is_focused(css(".headline"))
}

test "an open file follows another tab's nights, and closes if its word was never spelled there" {
  tab = open_still([spelling_out([:rain, :moon])])
  tab.click("MOON")
  save_elsewhere(tab, spelling_out([:rain, :moon, :tide]))
  expect numbers(tab) == "3 2"
  save_elsewhere(tab, spelling_out([:rain, :grow, :tide]))
  expect tab.count(css(".file")) == 0
  save_elsewhere(tab, spelling_out([:rain, :grow, :tide, :moon]))
  expect tab.count(css(".file")) == 0
}

test "a file of 10,000 lines draws just those in sight, and its oldest can be reached" {
  set_time_limit(240s)
  tab = open_still([spelling_out(List.filled(10_000, Word.rain))])
  tab.click("RAIN")
  expect numbers(tab).starts_with("10000 9999 ") and tab.count(css(".lines button")) < 100
  tab.scroll_by(css(".file"), 0.0, 1_000_000.0)
  wait(500ms)
  open_line(tab, 1)
  expect text_of(tab, ".dateline").starts_with("No. 1 ")
}

fn kept_letters(tab: BrowserTab) -> Text {
  tab.texts(css(".sign-buttons [aria-pressed=true]")).join("")
}

// Turns a paused city to its next photograph, and reads the word in the caption.
fn next_word(tab: BrowserTab) -> Text {
  tab.click("Next night")
  wait(500ms)
  text_of(tab, "#caption").cut_last(' ').1?.replace(".", "") else panic("a caption has spaces")
}

expect [28, 4, 21].map(number => after_nights(1, number).issues[number - 1].word)
  == [Word.gale, :giant, :mail]

test "WINTER is asked for in the flood, and comes the next night in place of GALE" {
  set_time_limit(120s)
  tab = open_still([after_nights(1, 27)])
  before = text_of(tab, ".dateline, .headline, .column, .listings")
  request(tab, "WINTER")
  expect tab.count(css(".file")) == 0 and kept_letters(tab) == "WINTER"
  expect notice(tab) == "Keeping W, I, N, T, E and R, so tomorrow will be WINTER."
  wait(30s)
  expect before.starts_with("No. 27 ") and sign_reads(tab) == "TIDE"
  expect text_of(tab, ".dateline, .headline, .column, .listings") == before
  expect tab.attribute("Pause", "aria-pressed") == "true"

  expect next_word(tab) == "WINTER" and sign_reads(tab) == "WINTER"
  expect tab.texts(css(".listings b"))[1] == "The steamer"
  expect tab.texts(css(".listings i"))[1] == "frozen"
  expect kept_letters(tab) == "" and notice(tab) == invitation
}

test "MOON comes back when it's asked for, though it was spelled last night" {
  tab = open_still([after_nights(1, 3)])
  request(tab, "MOON")
  expect next_word(tab) == "MOON"
  expect text_of(tab, ".story").contains("the flood has risen three more floors")
}

test "a request replaces the kept letters without regret, and a second replaces the first" {
  tab = open_still([after_nights(1, 20)])
  if each(false, true) { tab.click("G of GRAND") }
  tab.click("B of BALLROOMS")
  request(tab, "GIANT")
  expect notice(tab) == "Keeping G, I, A, N and T, so tomorrow will be GIANT."
  expect kept_letters(tab) == "GIANT"
  request(tab, "TWIN")
  expect kept_letters(tab) == "TWIN" and next_word(tab) == "TWIN"
}

test "Let go takes a request back" {
  tab = open_still([after_nights(1, 20)])
  request(tab, "TWIN")
  tab.click("Let go")
  expect notice(tab) == invitation and next_word(tab) == "MAIL"
}

test "a request is shared with a second window, and outlasts a reload" {
  set_time_limit(120s)
  (first, second) = (open_still([after_nights(1, 20)]), open_still([after_nights(1, 20)]))
  request(first, "TIDE")
  first.reload()
  expect kept_letters(first) == "TIDE" and kept_letters(second) == "TIDE"
  expect next_word(second) == "TIDE" and text_of(first, "#caption").ends_with("reading TIDE.")
}

test "a back issue's file says why its word can't be asked for" {
  set_time_limit(120s)
  tab = open_still([after_nights(1, 20)])
  tab.click("B of BALLROOMS")
  tab.click("Back issues")
  tab.type("Issue number", "10")
  tab.click("Open")
  tab.click("MOON")
  expect tab.is_disabled(ask_button)
  expect text_of(tab, ".request p")
    == "This is a back issue, so go back to tonight’s to ask for MOON."
  tab.click("Close")
  tab.click("Back to tonight")
  expect kept_letters(tab) == "B"
}

test "a request made at dusk leaves the pace and tonight's word alone" {
  set_time_limit(120s)
  tab = open_at_dusk(after_nights(1, 3))
  tab.click("Hurry")
  request(tab, "RAIN")
  wait(2s)
  expect tab.attribute("Hurry", "aria-pressed") == "true"
  expect text_of(tab, ".dateline").starts_with("No. 3 ") and sign_reads(tab) == "TIDE"
  wait(6s)
  expect text_of(tab, ".dateline").starts_with("No. 4 ") and sign_reads(tab) == "RAIN"
}

fn is_within(tab: BrowserTab, selector: Str, top: F64, bottom: F64) -> Bool {
  box = tab.bounding_box(css(selector))
  top <= box.y and box.y + box.height <= bottom
}

test "on a phone, the button is in sight and then the notice is, by finger or by keyboard" {
  set_time_limit(240s)
  tab = open_still([after_nights(1, 20)])
  (width, height) = each((360, 640), (844, 390), (568, 320))
  by_keyboard = each(false, true)
  tab.resize(width, height)
  if by_keyboard {
    // GIANT is the fifth word on record.
    for key in ["f", "tab", "tab", "tab", "tab", "enter"] { tab.press(key) }
  } else {
    // Coming from the foot of the page leaves the notice out of sight.
    tab.click(css("h3", text: "For typists"))
    tab.click("GIANT")
  }

  wait(500ms)
  file = tab.bounding_box(css(".file"))
  expect is_within(tab, ".request", file.y, min(file.y + file.height, F64(height)))
  expect tab.bounding_box(css(".notice")).y < 0.0
  if by_keyboard {
    for key in ["tab", "tab", "tab", "enter"] { tab.press(key) }
  } else {
    tab.click(ask_button)
  }

  wait(500ms)
  expect kept_letters(tab) == "GIANT" and tab.count(css(".file")) == 0
  expect is_within(tab, ".notice", 0.0, F64(height)) and tab.is_focused(css(".notice"))
}

// On the sign of seed 3, the only letters that spell RAIN are part of TRAIN and of DRAIN.
const rested_rain: List<Word> = [Word.rain] + List.filled(12, Word.tea)

test "RAIN is named alone and comes, even where its letters are part of longer words" {
  set_time_limit(120s)
  tab = open_still([spelling_out(rested_rain, seed: 3)])
  request(tab, "RAIN")
  tab.reload()
  expect notice(tab) == "Keeping R, A, I and N, so tomorrow will be RAIN."
  tab.double_click("R of COMMODORE")
  expect notice(tab) == "Keeping R, A, I and N, so tomorrow will be RAIN, TRAIN or DRAIN."
  request(tab, "RAIN")
  expect next_word(tab) == "RAIN"

  tab.click("RAIN")
  expect tab.is_disabled(ask_button)
  expect text_of(tab, ".request p")
    == "RAIN is resting for twelve nights, and on this sign its letters would bring a longer word instead."
}

test "at dusk, RAIN's file doesn't tell whether tonight is RAIN" {
  tab = open_at_dusk(spelling_out(rested_rain + [each(Word.rain, :tea)], seed: 3))
  tab.click("RAIN")
  expect tab.is_disabled(ask_button)
  expect text_of(tab, ".request p")
    == "On this sign the letters of RAIN may bring a longer word, so look again once tonight’s is spelled."
}

test "a tab that has slept asks from the night that's saved, or finds that it can't" {
  set_time_limit(120s)
  tonight = each(Word.tea, :rain)
  theirs = spelling_out(rested_rain + [tonight], seed: 3)
  tab = open_still([spelling_out(rested_rain, seed: 3)])
  save_elsewhere(tab, theirs, is_heard: false)
  request(tab, "RAIN")
  expect text_of(tab, ".dateline").starts_with("No. 14 ")
  if tonight == :rain {
    expect text_of(tab, ".request p").starts_with("RAIN is resting") and kept_letters(tab) == ""
    expect tab.stored(:local, "library") == saved_text([theirs])
  } else {
    expect next_word(tab) == "RAIN"
  }
}

test "a MOON that's asked for in No. 7 swells only the steamer, tonight and as a back issue" {
  set_time_limit(120s)
  tab = open_still([after_nights(1, 7)])
  request(tab, "MOON")
  expect next_word(tab) == "MOON"
  story = text_of(tab, ".story")
  expect story.contains("The pull of the moon has swollen the steamer.")
  expect not story.contains("flood") and tab.is_visible("upside down, swollen")
  tab.click("Next night")
  tab.click("Earlier issue")
  expect text_of(tab, ".story") == story
}

test "in its file, a statue that was gilded after its sweater is gold all over" {
  set_time_limit(120s)
  tab = open_still([spelling_out([:grow, :wool, :gold, :owl, :owl, :owl, :wool], seed: 5)])
  tab.click("GROW")
  wait(500ms)
  expect text_of(tab, "#file-caption") == "The statue of the watering can: in a sweater, gilded."
  gilded = portrait.of_statue(statue_of(:grow, [:knitted, :gilded]))
  expect shows_portrait(tab, css(".file canvas"), gilded)

  // The sweater and the scarf are what's red when they come after the gilding.
  prints = print_portraits([gilded, portrait.of_statue(statue_of(:grow, [:gilded, :knitted]))])
  clothes = prints[0].changes_from(prints[1]).filter(spot => is_red(prints[1].color_of([spot])))
  colors = clothes.map(spot => prints[0].color_of([spot]))
  expect colors.size >= 1000
  expect colors.count(is_red) == 0 and colors.count(is_gold) > 9 * colors.size / 10
}
