import test_tabs { BrowserTab, css, wait }
import ./app { open_still, text_of }
import ./darkroom { Closed, Darkroom }
import ./rules/chronicle { spelling_out }

with test_tabs, Darkroom = Closed {}

fn headline_fits(tab: BrowserTab) -> Bool {
  tab.bounding_box(css(".headline span")).height <= tab.bounding_box(css(".headline")).height
}

test "a long headline isn't cut off on a device that has no narrow font" {
  Darkroom.next_mishap.answer_next(:fallback_font("Arial"))
  tab = open_still([spelling_out([:gold])])
  wait(2s)
  expect text_of(tab, ".headline").starts_with("City Turns to Gold") and headline_fits(tab)
}
