import test_tabs { BrowserTab, css, open_tab, wait }
import ./picture/tubes { tubes }
import ./rules/signs { Sign }

with test_tabs

pub fn open_paper(address: Str = "/") -> BrowserTab {
  tab = open_tab(address)
  tab.set_frame_rate(4)
  tab
}

// Reads the sign from the canvas's own pixels, by looking for a tube's core in each letter's cell.
pub fn sign_reads(tab: BrowserTab, sign: Sign = :metropolitan) -> Text {
  zoom = tab.bounding_box(css("#photograph")).width / 1200.0
  lit = tubes(sign).filter(tube => {
    (x, y) = point_on(tube.letter)
    tab.color_at(css("#photograph"), (tube.x + x) * zoom, (tube.y + y) * zoom).r > 250
  })

  lit.map(tube => "{Char(tube.letter)}").join("")
}

table point_on(letter: u8) -> (F64, F64) {
  'H' or 'K' or 'L' or 'N' => (-11.0, 0.0)
  'M' or 'W'               => (-15.0, -20.0)
  else                     => (0.0, -25.0)
}

test "the sign dies down to RAIN, and the next night to MOON" {
  tab = open_paper()
  wait(1s)
  expect sign_reads(tab) == "GRANDMETROPOLITANHOTELANDWINTERBALLROOMS"
  wait(5s)
  expect sign_reads(tab) == "RAIN"
  wait(26s)
  expect sign_reads(tab) == "MOON"
}
