import test_tabs { BrowserTab, css, wait }
import ./mishaps { Mishaps, NoMishaps }
import ./picture/tubes { Glimpse, first_row_y, flashes_a_second, tubes }
import ./reader {
  is_penciled, lightness, notice, open_at_dusk, open_paper, save_elsewhere, sign_reads,
  step_through, text_of, zoom_of,
}
import ./rules/chronicle { after_nights }
import ./rules/signs { Sign, raised_by }

with test_tabs, Mishaps = NoMishaps {}

// Counts the dark pixels in one tile of the halftone screen, which is six pixels square here.
fn inked(tab: BrowserTab, x: Int, y: Int) -> Int {
  tile = List.filled_by(36, i => tab.color_at(css("#photograph"), F64(x + i % 6), F64(y + i / 6)))
  tile.count(pixel => pixel.g < 80)
}

test "the sky is made of dots, which swell as the light goes" {
  tab = open_paper()
  wait(250ms)
  at_dusk = inked(tab, 6, 60)
  step_through(tab, 2)
  expect 0 < at_dusk < inked(tab, 6, 60) < 36
}

// Adds up the light along the hotel's dark parapet.
fn light_on_parapet(tab: BrowserTab) -> Int {
  List.filled_by(56, i => tab.color_at(css("#photograph"), F64(396 + i), 205.0).g).sum()
}

test "rain falls in the photograph, once the sign has said so" {
  set_time_limit(120s)
  tab = open_paper()
  wait(5s)
  dry = light_on_parapet(tab)
  wait(250ms)
  expect sign_reads(tab) == "RAIN" and light_on_parapet(tab) == dry

  // The cloud is still some way off, so only a raindrop can brighten the parapet.
  var wet_frames = 0
  for _ in 0..8 {
    wait(250ms)
    if light_on_parapet(tab) > dry { wet_frames += 1 }
  }

  expect wet_frames > 0
}

test "the moon's night puts a halo round the cloud that the rain left" {
  tab = open_paper()
  step_through(tab, 1)
  expect lightness(tab, 310.0, 300.0) > 150 and lightness(tab, 199.0, 414.0) < 150
  tab.click("Next night")
  wait(500ms)
  expect lightness(tab, 310.0, 300.0) > 150 and lightness(tab, 199.0, 414.0) > 180
}

test "on the seventh night the cloud is a statue, though not in the back issues" {
  tab = open_paper()
  step_through(tab, 7)
  expect lightness(tab, 598.0, 688.0) > 150 and inked(tab, 425, 486) == 0

  // No. 6 has the net's reflection there. That's made of dots, which a statue is painted over.
  tab.click("Earlier issue")
  wait(500ms)
  expect inked(tab, 425, 486) > 9
  tab.click("Earlier issue")
  wait(500ms)
  expect lightness(tab, 598.0, 688.0) < 100
}

test "the camera is still working after it has drawn every word" {
  set_time_limit(240s)

  // Between them, these three signs spell all of the words.
  seed: u32 = each(1, 2, 3)
  tab = open_paper(address: "/?seed={seed}")
  total = raised_by(seed).words().size
  step_through(tab, 1)
  all_seen = "Words on record: {total} of {total}"
  for _ in 0..80 {
    if text_of(tab, "#tally") == all_seen { break }
    tab.press("n")
    wait(250ms)
  }

  expect text_of(tab, "#tally") == all_seen
  expect text_of(tab, "#caption").ends_with("reading {sign_reads(tab, sign: raised_by(seed))}.")
}

test "the sign can still be read after the browser has wiped the canvas" {
  set_time_limit(120s)
  Mishaps.next.answer_next(:wiped_canvases)
  tab = open_paper()
  wait(5s)
  expect sign_reads(tab) == "RAIN"
}

const glimpse_ms = 40

// Watches the sign's Ls and Ms on the canvas. A stem's edge is red while it burns, and else black.
fn watch_stems(tab: BrowserTab, frames: Int, before_frame: fn(Int)) -> List<List<Glimpse>> {
  zoom = zoom_of(tab)
  stems = tubes(:metropolitan).filter(tube => tube.letter is 'L' | 'M')
  var glimpses = List.filled(stems.size, List<Glimpse>())
  for frame in 0..frames {
    before_frame(frame)
    wait(Duration.from_ms(glimpse_ms))
    for i, tube in stems {
      edge_x = tube.x - (if tube.letter == 'L' { 13.5 } else { 18.5 })
      red = tab.color_at(css("#photograph"), edge_x * zoom, tube.y * zoom).r
      glimpses[i].push(Glimpse { watched_ms: frame * glimpse_ms, is_dark: red < 110 })
    }
  }

  glimpses
}

test "on the page, the sign flashes gently at each pace, and then reads its word" {
  set_time_limit(240s)
  (number, button, frames, word) =
    each((55, none, 115, "DRAIN"), (24, "Hurry", 30, "NOON"), (1, "Next night", 8, "RAIN"))
  tab = open_at_dusk(after_nights(1, number), frame_rate: 1000 / glimpse_ms)
  if button is some(label) { tab.click(label) }
  flashes = watch_stems(tab, frames, _ => {}).map(flashes_a_second).max() else 0
  expect (if button is none { 2 } else { 1 }) <= flashes <= 3
  expect sign_reads(tab) == word
}

test "the sign flashes gently while another window keeps cutting a rushed night short" {
  set_time_limit(240s)
  tab = open_at_dusk(after_nights(1, 1), frame_rate: 1000 / glimpse_ms)
  for _ in 0..9 { tab.press("n") }
  stems = watch_stems(tab, 42, frame => {
    if frame % 6 == 0 { save_elsewhere(tab, after_nights(1, 2 + frame / 6)) }
  })

  expect 1 <= (stems.map(flashes_a_second).max() else 0) <= 3
  expect text_of(tab, ".dateline").starts_with("No. 8 ")
}

// Points on the numerals from 1 to 6, about their centers. Each numeral alone has both of its own.
const strokes_of_numerals = [
  [(1.0, 0.0), (1.0, 6.0)],
  [(-2.0, 6.0), (9.0, 12.0)],
  [(-2.0, -1.0), (6.0, -6.0)],
  [(-10.0, 5.0), (10.0, 5.0)],
  [(-6.0, -7.0), (8.0, -12.0)],
  [(-7.0, 5.0), (-1.0, 12.0)],
]

// Reads the sign from the canvas's own pixels, in the order of the numerals beside its letters.
fn pencil_reads(tab: BrowserTab, sign: Sign) -> Text {
  var letters = ""
  for points in strokes_of_numerals {
    for tube in tubes(sign) {
      y = tube.y + (if tube.y == first_row_y { -43.0 } else { 47.0 })
      if points.all(((across, down)) => is_penciled(tab, tube.x + across, y + down)) {
        letters.push(tube.letter)
      }
    }
  }

  letters
}

test "the pencil gives the letters' order, once the word is spelled and not before" {
  set_time_limit(240s)
  (seed, number, word) = each((u32(1), 150, "OWL"), (u32(2), 25, "PLANET"))
  tab = open_at_dusk(after_nights(seed, number))
  wait(4250ms)
  expect pencil_reads(tab, raised_by(seed)) == ""
  wait(2s)
  expect pencil_reads(tab, raised_by(seed)) == word

  // A letter that has been numbered can still be kept.
  tab.click(css(".sign-buttons button:nth-child({if seed == 1 { 26 } else { 16 }})"))
  expect notice(tab).starts_with(if seed == 1 { "Keeping W," } else { "Keeping P," })
}
