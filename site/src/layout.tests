import test_tabs { BrowserTab, css, wait }
import ./mishaps { Mishaps, NoMishaps }
import ./reader { open_paper, open_still, save_elsewhere, text_of }
import ./rules/chronicle { after_nights, spelling_out }
import ./rules/signs { Sign, raised_by }
import ./rules/words { Word }

with test_tabs, Mishaps = NoMishaps {}

fn headline_fits(tab: BrowserTab) -> Bool {
  tab.bounding_box(css(".headline span")).height <= tab.bounding_box(css(".headline")).height
}

test "a long headline isn't cut off on a device that has no narrow font" {
  Mishaps.next.answer_next(:fallback_font("Arial"))
  tab = open_still([spelling_out([:gold])])
  wait(2s)
  expect text_of(tab, ".headline").starts_with("City Turns to Gold") and headline_fits(tab)
}

test "each word's two headlines fit the banner, in three fonts, on a desktop and on a phone" {
  set_time_limit(480s)
  font = each("Liberation Sans Narrow", "Arial", "DejaVu Sans")

  // Between them, these three signs spell all of the words.
  var cut_off = List<Text>(), done = List<Word>()
  for seed in [u32(1), 2, 3] {
    words = raised_by(seed).words().filter(word => not done.has(word))
    done.extend(words)
    Mishaps.next.answer_next(:fallback_font(font))
    tab = open_still([spelling_out(words + words, seed: seed)])
    wait(2s)
    for (width, arrow) in [(1280, "left"), (320, "right")] {
      tab.resize(width, 800)
      for _ in words + words {
        if not headline_fits(tab) { cut_off.push(text_of(tab, ".headline")) }
        tab.press(arrow)
      }
    }

    tab.close()
  }

  expect cut_off == [] and done.size == Word.all.size
}

test "a week of dusks' headlines fit the banner" {
  set_time_limit(120s)
  Mishaps.next.answer_next(:fallback_font("Arial"))
  tab = open_paper()
  wait(2s)
  for nights in 1..=7 {
    save_elsewhere(tab, after_nights(1, nights))
    expect text_of(tab, ".dateline").starts_with("No. {nights} ")
    expect text_of(tab, "#caption").starts_with("Dusk") and headline_fits(tab)
  }
}

test "METROPOLITAN fits the tray of a narrow phone" {
  tab = open_paper()
  tab.resize(320, 640)
  expect not tab.overflows_horizontally(css(".tray"))
}

test "in every city and at every width, each button is on the screen, and a letter can be hit" {
  set_time_limit(240s)
  tab = open_still([after_nights(1, 1)])
  for sign in Sign.all {
    tab.click(sign.newspaper)
    for width in [320, 360, 600, 860, 861, 1280] {
      tab.resize(width, 800)
      expect not tab.overflows_horizontally(css("html"))
      expect tab.bounding_boxes(css("button")).all(box => 0.0 <= box.x <= F64(width) - box.width)
      letters = css(if width <= 860 { ".tray button" } else { ".sign-buttons button" })
      expect tab.bounding_boxes(letters).all(box => box.width >= 20.0)
    }
  }
}

test "a phone that's held sideways has the headline and the whole photograph on its first screen" {
  set_time_limit(240s)
  tab = open_still([spelling_out([:rain, :moon, :tide, :giant, :train, :net, :gold])])
  for (width, height) in [(844, 390), (932, 430), (844, 330), (667, 375), (568, 320)] {
    tab.resize(width, height)
    (banner, picture) = (tab.bounding_box(css(".headline")), tab.bounding_box(css("#photograph")))
    expect banner.y >= 0.0 and headline_fits(tab) and not banner.overlaps(picture)
    expect picture.y + picture.height <= F64(height) and picture.height > 0.6 * F64(height)
    expect not tab.overflows_horizontally(css("html"))
    for button in tab.bounding_boxes(css(".folio button")) {
      expect button.y + button.height <= F64(height) and not button.overlaps(picture)
    }

    tab.click("The statue of the cloud")
    wait(500ms)
    statue = tab.bounding_box(css(".file figure"))
    expect statue.y + statue.height <= F64(height)
    tab.click("Close")
  }
}
