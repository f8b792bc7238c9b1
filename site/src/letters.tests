import random
import test_tabs { BoundingBox, BrowserTab, css, wait }
import ./reader {
  invitation, notice, open_paper, open_phone, open_still, sign_reads, step_through, text_of,
  zoom_of,
}
import ./rules/chronicle { spelling_out }
import ./rules/signs { Sign, raised_by }
import ./rules/words { Word }

with test_tabs

test "letters that are tapped in the photograph burn the next night, and only that night" {
  tab = open_paper()
  zoom = zoom_of(tab)
  tab.point_at(css(".sign-buttons"), 94.0 * zoom, 58.0 * zoom)
  tab.pointer_down()
  tab.pointer_up()
  expect notice(tab) == "Keeping G, so tomorrow will be GALE, GOLD, GROW or GIANT."
  tab.click("W of WINTER")
  expect notice(tab) == "Keeping G and W, so tomorrow will be GROW."
  expect text_of(tab, ".sign-buttons .suggested") == "R | R | O | O | O"

  step_through(tab, 1)
  expect sign_reads(tab) == "RAIN"
  tab.click("Next night")
  wait(500ms)
  expect sign_reads(tab) == "GROW" and notice(tab) == invitation
}

test "a second tap lets a letter go, and so does the button" {
  tab = open_paper()
  tab.double_click("G of GRAND")
  expect notice(tab) == invitation
  tab.click("G of GRAND")
  tab.click("W of WINTER")
  tab.click("Let go")
  step_through(tab, 2)
  expect sign_reads(tab) == "MOON"
}

test "the paper says so when one letter puts another out" {
  tab = open_paper()
  tab.click("G of GRAND")
  tab.click("B of BALLROOMS")
  expect notice(tab)
    == "Keeping B, so tomorrow will be BLOOM or BROOM. No word has them all, so we let go of G."
  expect tab.attribute("G of GRAND", "aria-pressed") == "false"
  tab.click("L 1 of BALLROOMS")
  expect notice(tab) == "Keeping B and L, so tomorrow will be BLOOM."
}

test "a phone has a tray of letters that a finger can hit" {
  tab = open_paper()
  tab.resize(360, 740)
  letter = css(".tray button", text: "B")
  expect tab.bounding_box(letter).width >= 24.0
  tab.click(letter)
  expect notice(tab).starts_with("Keeping B,")
}

fn tap_at(tab: BrowserTab, target: Str, x: F64, y: F64) {
  tab.finger_down(target, x, y)
  tab.finger_up()
}

test "on a phone, a second tap on the same spot lets go of the letter that the first one kept" {
  set_time_limit(480s)
  (width, height) = each((390, 844), (360, 640), (320, 568))
  tab = open_phone(width, height)
  for place in Sign.metropolitan.places_by_word().flat_map(places => places) {
    letter = css(".tray [aria-label='{letter_name(:metropolitan, place)}']")
    tab.focus(letter)
    (box, tray) = (tab.bounding_box(letter), tab.bounding_boxes(css(".tray button")))
    tap_at(tab, letter, box.width / 2.0, box.height / 2.0)
    expect tab.attribute(letter, "aria-pressed") == "true"
    expect tab.bounding_boxes(css(".tray button")) == tray
    tap_at(tab, letter, box.width / 2.0, box.height / 2.0)
    expect notice(tab) == invitation and tab.bounding_boxes(css(".tray button")) == tray
  }
}

test "at 390 by 844, the photograph, the tray and a notice of twelve words are on one screen" {
  tab = open_phone(390, 844)
  tab.tap(css(".tray [aria-label='A of AND']"))
  expect notice(tab).split(',').list().size == 12 and notice(tab).contains(" or ")
  for part in ["#photograph", ".tray", ".notice", ".notice p"] {
    box = tab.bounding_box(css(part))
    expect 0.0 <= box.y and box.y + box.height <= 844.0
  }
}

// Where each letter is on the screen, in the photograph and in any tray.
fn letter_boxes(tab: BrowserTab) -> List<BoundingBox> {
  tab.bounding_boxes(css(".sign-buttons button, .tray button"))
}

test "on any sign and screen, no change of letters moves one, and the whole notice can be read" {
  set_time_limit(240s)
  (seed, width, height) =
    each((1, 320, 568), (2, 360, 640), (3, 568, 320), (4, 844, 390), (5, 768, 1024), (2, 861, 600))
  tab = open_phone(width, height, seed: u32(seed))
  hotel = raised_by(u32(seed))
  places = hotel.places_by_word().flat_map(word => word)
  group = if width <= 860 { ".tray" } else { ".sign-buttons" }
  var rng = random.new(seed), heights = Set<Int>()
  for turn in 1..=24 {
    control = if turn % 8 == 0 and notice(tab) != invitation {
      css(".notice button")
    } else {
      css("{group} [aria-label='{letter_name(hotel, places[rng.below(places.size)])}']")
    }

    tab.focus(control)
    before = letter_boxes(tab)
    tab.tap(control)
    expect letter_boxes(tab) == before

    (frame, text) = (tab.bounding_box(css(".notice")), tab.bounding_box(css(".notice p")))
    expect frame.y <= text.y and text.y + text.height <= frame.y + frame.height
    expect before.all(box => not box.overlaps(frame))
    expect not frame.overlaps(tab.bounding_box(css(".story")))
    expect not tab.overflows_horizontally(css("html"))
    _ = heights.add(text.height.to_int_clamped())
  }

  expect heights.size > 1
}

test "the caption moves no letter, as dusk gives way to a short word or a long one" {
  set_time_limit(240s)
  tab = open_still([spelling_out([each(Word.tea, :winter)])])
  sizes = [(320, 568), (344, 700), (360, 640), (390, 844), (568, 320)]
  var layouts = List<List<BoundingBox>>()
  for is_still in [true, false] {
    tab.set_reduced_motion(is_still)
    tab.reload()
    if not is_still { tab.press("p") }
    expect text_of(tab, "#caption").starts_with("Dusk") == not is_still
    for (width, height) in sizes {
      tab.resize(width, height)
      layouts.push(letter_boxes(tab))
    }
  }

  for i, size in sizes {
    expect (size, layouts[i] == layouts[sizes.size + i]) == (size, true)
  }
}
