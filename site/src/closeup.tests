import test_tabs { BrowserTab, css, wait }
import ./darkroom {
  Closed, Darkroom, least_mark_pixels, print_portraits, shows_call, shows_portrait,
}
import ./mishaps { Mishaps, NoMishaps }
import ./picture/portrait { close_up, close_up_in }
import ./picture/promenade { plinth_x, plinth_y }
import ./picture/scene { Scene, scene_after }
import ./reader { is_penciled, open_at_dusk, open_still, text_of }
import ./rules/chronicle { after_nights, left_alone }
import ./rules/statues { Call, Promenade, statue_of }
import ./rules/timetable { marks_begin }
import ./rules/words { Mark, Word }

with test_tabs, Darkroom = Closed {}, Mishaps = NoMishaps {}

fn ringed_plinths(tab: BrowserTab) -> List<Int> {
  List
    .filled_by(31, plinth => plinth)
    .filter(plinth => is_penciled(tab, plinth_x(plinth), plinth_y + 19.5))
}

test "nothing is picked out or shown close up until the word is spelled" {
  set_time_limit(120s)
  tab = open_at_dusk(after_nights(1, 7))
  wait(4s)
  expect tab.count(css("#close-up")) == 0 and ringed_plinths(tab) == []
  expect not text_of(tab, ".column").contains("statue")

  wait(2s)
  expect text_of(tab, "#close-up-caption") == "The statue of the cloud: haloed, doubled."
  expect ringed_plinths(tab) == [0]

  // The statue is seen to get its mark.
  tab.click("Pause")
  wait(250ms)
  expect shows_portrait(tab, css("#close-up"), close_up_in(7, ms: marks_begin))
    and not shows_call(tab, 7)
  tab.click("Hurry")
  wait(3s)
  tab.click("Pause")
  wait(250ms)
  expect shows_call(tab, 7)
}

test "each back issue has its own call, or none" {
  set_time_limit(120s)
  tab = open_still([after_nights(1, 10)])
  for (number, plinth, caption) in [
    (10, 1, "The statue of the moon: netted, doubled, askew."),
    (9, 0, "The statue of the cloud: doubled, frozen, clawed."),
    (8, 0, "The statue of the cloud: haloed, doubled, frozen."),
  ] {
    wait(500ms)
    expect text_of(tab, "#close-up-caption") == caption and ringed_plinths(tab) == [plinth]
    expect shows_call(tab, number)
    tab.press("left")
  }

  tab.press("left")
  wait(500ms)
  expect tab.count(css("#close-up")) == 0 and ringed_plinths(tab) == []
}

test "NOON has no close-up, if the only statue has a halo already" {
  tab = open_still([after_nights(1, 6)])
  for letter in ["N of GRAND", "O 2 of METROPOLITAN", "O of HOTEL", "N of AND"] {
    tab.click(css(".sign-buttons [aria-label='{letter}']"))
  }

  tab.click("Next night")
  wait(500ms)
  expect text_of(tab, "#caption").ends_with("reading NOON.")
  expect tab.count(css("#close-up")) == 0 and ringed_plinths(tab) == []
}

test "the close-up comes back after the browser has wiped it" {
  set_time_limit(120s)
  Mishaps.next.answer_next(:wiped_canvases)
  tab = open_still([after_nights(1, 10)])
  wait(2s)
  expect shows_call(tab, 10)
}

// Lists the close-ups in which the new mark can't be seen, or little of the statue can, or the
// frame cuts something off. The mark is measured by taking it away, and leaving the camera where it
// was.
fn poor_close_ups(sitters: [Portrait]) -> List<Portrait> {
  marked = print_portraits(sitters)
  unmarked = print_portraits(sitters.map(sitter => {
    Portrait { ..sitter, markings: sitter.markings[..sitter.markings.size - 1] }
  }))

  backdrop = print_portraits([Portrait { word: :moon, markings: [], size: 0.0 }])[0]
  var poor = List<Portrait>()
  for i, sitter in sitters {
    statue = marked[i].changes_from(backdrop).filter(spot => spot.y < 900.0 - 80.0 * sitter.size)
    if marked[i].changes_from(unmarked[i]).size < least_mark_pixels
        or statue.size < 400
        or statue.any(spot => spot.y < 4.0 or not (4.0 <= spot.x < 1196.0)) {
      poor.push(sitter)
    }
  }

  poor
}

test "every call of the first city's first 180 nights is plain in its close-up" {
  set_time_limit(240s)
  words = left_alone(1, 180)
  first = 7 + 58 * each(0..3)
  expect poor_close_ups(List.filled_by(58, i => close_up(scene_after(words[..first + i])))) == []
}

// The close-up of a statue that has these marks, and is getting the last of them.
fn getting(word: Word, marks: [Mark]) -> Portrait {
  call = Call { plinth: 0, statue: Frozen.of(statue_of(word, marks)) }
  promenade = Promenade { at_dusk: [Frozen.of(statue_of(word, marks[..marks.size - 1]))], call }
  close_up(Scene { ..scene_after([:hand]), promenade })
}

test "every mark is plain in a close-up of the slightest statues, however worn they are" {
  set_time_limit(240s)
  (word, worn) = each(
    (Word.kites, [Mark.shrunken, :faded]),
    (Word.broom, [Mark.shrunken, :melted]),
    (Word.gale, [Mark.nibbled, :sooty]),
    (Word.fog, [Mark.swollen, :doubled]),
  )
  marks = Mark.all.filter(mark => not worn.has(mark))
  expect poor_close_ups(marks.map(mark => getting(word, worn.list() + [mark]))) == []
}

test "every word's statue fits its close-up, in the bulkiest outfits" {
  set_time_limit(240s)
  outfit = each([Mark.swollen, :hatted, :hoisted], [Mark.doubled, :swollen, :askew])
  expect poor_close_ups(Word.all.map(word => getting(word, outfit))) == []
}

test "the story tells of the kelp on a statue in other words, tonight and in a back issue" {
  nights_since = each(0, 1)
  tab = open_still([after_nights(2, 28 + nights_since)])
  for _ in 0..nights_since { tab.click("Earlier issue") }
  story = text_of(tab, ".story")
  expect story.contains("The pinwheel is hung with kelp.")
  expect story.contains("TIDE also called on the statue of the piano, and left kelp all over it.")
  expect story.split_text("hung with kelp").list().size == 2
  expect text_of(tab, "#close-up-caption")
    == "The statue of the piano: dancing, gilded, hung with kelp."
}
