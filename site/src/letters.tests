import test_tabs { BrowserTab, css, open_blank_tab, wait }
import ./app { open_paper, sign_reads, step_through, text_of }
import ./rules/signs { Sign }

with test_tabs

pub const invitation = "Tap any letter of the sign to keep it burning tomorrow."

pub fn notice(tab: BrowserTab) -> Text { text_of(tab, ".notice p") }

test "letters that are tapped in the photograph burn the next night, and only that night" {
  tab = open_paper()
  zoom = tab.bounding_box(css("#photograph")).width / 1200.0
  tab.point_at(css(".sign-buttons"), 94.0 * zoom, 58.0 * zoom)
  tab.pointer_down()
  tab.pointer_up()
  expect notice(tab) == "Keeping G, so tomorrow will be GALE, GOLD, GROW or GIANT."
  tab.click("W of WINTER")
  expect notice(tab) == "Keeping G and W, so tomorrow will be GROW."
  expect text_of(tab, ".sign-buttons .suggested") == "R | R | O | O | O"

  step_through(tab, 1)
  expect sign_reads(tab) == "RAIN"
  tab.click("Next night")
  wait(500ms)
  expect sign_reads(tab) == "GROW" and notice(tab) == invitation
}

test "a second tap lets a letter go, and so does the button" {
  tab = open_paper()
  tab.double_click("G of GRAND")
  expect notice(tab) == invitation
  tab.click("G of GRAND")
  tab.click("W of WINTER")
  tab.click("Let go")
  step_through(tab, 2)
  expect sign_reads(tab) == "MOON"
}

test "the paper says so when one letter puts another out" {
  tab = open_paper()
  tab.click("G of GRAND")
  tab.click("B of BALLROOMS")
  expect notice(tab)
    == "Keeping B, so tomorrow will be BLOOM or BROOM. No word has them all, so we let go of G."
  expect tab.attribute("G of GRAND", "aria-pressed") == "false"
  tab.click("L 1 of BALLROOMS")
  expect notice(tab) == "Keeping B and L, so tomorrow will be BLOOM."
}

test "a phone has a tray of letters that a finger can hit" {
  tab = open_paper()
  tab.resize(360, 740)
  letter = css(".tray button", text: "B")
  expect tab.bounding_box(letter).width >= 24.0
  tab.click(letter)
  expect notice(tab).starts_with("Keeping B,")
}

// The first night of a city, paused, on a touch screen.
fn open_phone(width: Int, height: Int, seed: u32 = 1) -> BrowserTab {
  tab = open_blank_tab()
  tab.add_touch_screen()
  tab.resize(width, height)
  tab.set_frame_rate(4)
  tab.set_reduced_motion(true)
  tab.visit("/?seed={seed}")
  tab
}

fn tap_at(tab: BrowserTab, target: Str, x: F64, y: F64) {
  tab.finger_down(target, x, y)
  tab.finger_up()
}

test "on a phone, a second tap on the same spot lets go of the letter that the first one kept" {
  set_time_limit(240s)
  (width, height) = each((390, 844), (360, 640), (320, 568))
  tab = open_phone(width, height)
  for place in Sign.metropolitan.places_by_word().flat_map(places => places) {
    letter = css(".tray [aria-label='{letter_name(:metropolitan, place)}']")
    tab.focus(letter)
    (box, tray) = (tab.bounding_box(letter), tab.bounding_boxes(css(".tray button")))
    tap_at(tab, letter, box.width / 2.0, box.height / 2.0)
    expect tab.attribute(letter, "aria-pressed") == "true"
    expect tab.bounding_boxes(css(".tray button")) == tray
    tap_at(tab, letter, box.width / 2.0, box.height / 2.0)
    expect notice(tab) == invitation and tab.bounding_boxes(css(".tray button")) == tray
  }
}

test "at 390 by 844, the photograph, the tray and a notice of twelve words are on one screen" {
  tab = open_phone(390, 844)
  tab.tap(css(".tray [aria-label='A of AND']"))
  expect notice(tab).split(',').list().size == 12 and notice(tab).contains(" or ")
  for part in ["#photograph", ".tray", ".notice", ".notice p"] {
    box = tab.bounding_box(css(part))
    expect 0.0 <= box.y and box.y + box.height <= 844.0
  }
}
