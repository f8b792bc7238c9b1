import test_tabs { BrowserTab, css, wait }
import ./app { lightness, open_paper, sign_reads, step_through, text_of }
import ./darkroom { Closed, Darkroom }
import ./rules/signs { raised_by }

with test_tabs, Darkroom = Closed {}

// Counts the dark pixels in one tile of the halftone screen, which is six pixels square here.
fn inked(tab: BrowserTab, x: Int, y: Int) -> Int {
  tile = List.filled_by(36, i => tab.color_at(css("#photograph"), F64(x + i % 6), F64(y + i / 6)))
  tile.count(pixel => pixel.g < 80)
}

test "the sky is made of dots, which swell as the light goes" {
  tab = open_paper()
  wait(250ms)
  at_dusk = inked(tab, 6, 60)
  step_through(tab, 2)
  expect 0 < at_dusk < inked(tab, 6, 60) < 36
}

// Adds up the light along the hotel's dark parapet.
fn light_on_parapet(tab: BrowserTab) -> Int {
  List.filled_by(56, i => tab.color_at(css("#photograph"), F64(396 + i), 205.0).g).sum()
}

test "rain falls in the photograph, once the sign has said so" {
  set_time_limit(120s)
  tab = open_paper()
  wait(5s)
  dry = light_on_parapet(tab)
  wait(250ms)
  expect sign_reads(tab) == "RAIN" and light_on_parapet(tab) == dry

  // The cloud is still some way off, so only a raindrop can brighten the parapet.
  var wet_frames = 0
  for _ in 0..8 {
    wait(250ms)
    if light_on_parapet(tab) > dry { wet_frames += 1 }
  }

  expect wet_frames > 0
}

test "the moon's night puts a halo round the cloud that the rain left" {
  tab = open_paper()
  step_through(tab, 1)
  expect lightness(tab, 310.0, 300.0) > 150 and lightness(tab, 199.0, 414.0) < 150
  tab.click("Next night")
  wait(500ms)
  expect lightness(tab, 310.0, 300.0) > 150 and lightness(tab, 199.0, 414.0) > 180
}

test "on the seventh night the cloud is a statue, though not in the back issues" {
  tab = open_paper()
  step_through(tab, 7)
  expect lightness(tab, 598.0, 688.0) > 150
  tab.click("Earlier issue")
  wait(500ms)
  expect lightness(tab, 598.0, 688.0) < 100
}

test "the camera is still working after it has drawn every word" {
  set_time_limit(240s)

  // Between them, these three signs spell all of the words.
  seed: u32 = each(1, 2, 3)
  tab = open_paper(address: "/?seed={seed}")
  total = raised_by(seed).words().size
  step_through(tab, 1)
  all_seen = "Words on record: {total} of {total}"
  for _ in 0..80 {
    if text_of(tab, "#tally") == all_seen { break }
    tab.press("n")
    wait(250ms)
  }

  expect text_of(tab, "#tally") == all_seen
  expect text_of(tab, "#caption").ends_with("reading {sign_reads(tab, sign: raised_by(seed))}.")
}

test "the sign can still be read after the browser has wiped the canvas" {
  set_time_limit(120s)
  Darkroom.next_mishap.answer_next(:wiped_canvases)
  tab = open_paper()
  wait(5s)
  expect sign_reads(tab) == "RAIN"
}
