// Each of these compares photographs that differ in just one thing, so any change is that thing's.
import test_tabs { BrowserTab, css, open_tab }
import ./news/edition { Edition }
import ./picture/aftermath { flood_after }
import ./picture/motion { frame_width, quay_y }
import ./picture/portrait { close_up_in }
import ./picture/poses
import ./picture/promenade { figure_of, plinth_x, plinth_y }
import ./picture/scene { scene_after }
import ./picture/skyline { lot_x }
import ./picture/staging { Perch, staging }
import ./rules/annals { Annals }
import ./rules/chronicle { Chronicle, after_nights, left_alone }
import ./rules/statues { statue_of }
import ./rules/timetable {
  marks_are_made, marks_begin, marvel_begins, morning_begins, night_length, photograph_is_taken,
  photographed, word_is_spelled,
}
import ./rules/traces { Touch, history, standing }
import ./rules/words { Mark, Word }

with test_tabs, Darkroom = Closed {}

const small_print = 300

// The prints are made while the page loads, which a test gives only thirty seconds.
const prints_per_load = 13

// A pixel has plainly changed if its red, green or blue has moved by more than this, out of 255.
const plain_change = 40

// Something is in sight if it covers this many pixels of a small print, which has 54,000.
const least_relic_pixels = 100
pub const least_mark_pixels = 50

pub data Print { width: Int, pixels: List<u8> }

// Where a pixel is, in the photograph's own units.
pub data Spot { x: F64, y: F64 }

pub fn print_all(negatives: [Negative]) -> List<Print> {
  done = Darkroom.hang_up.calls.size
  for batch in negatives.chunks(prints_per_load) {
    for negative in batch { Darkroom.next_negative.answer_next(negative) }
    open_tab("/", browser: "darkroom").close()
  }

  hung = Darkroom.hang_up.calls[done..].map(call => call.args.pixels)
  List.filled_by(negatives.size, i => Print { width: negatives[i].width, pixels: hung[i] })
}

pub fn print_portraits(portraits: [Portrait], width: Int = small_print) -> List<Print> {
  done = Darkroom.hang_up.calls.size
  for batch in portraits.chunks(2 * prints_per_load) {
    for sitter in batch { Darkroom.next_portrait.answer_next((sitter, width)) }
    open_tab("/", browser: "darkroom").close()
  }

  Darkroom.hang_up.calls[done..].map(call => Print { width, pixels: call.args.pixels })
}

pub fn Print.changes_from(self, other: Print) -> List<Spot> {
  unit = frame_width / F64(@width)
  var spots = List<Spot>()
  for pixel in 0..@pixels.size / 4 {
    for at in 4 * pixel..4 * pixel + 3 {
      if (Int(@pixels[at]) - other.pixels[at]).abs() <= plain_change { continue }
      spots.push(Spot { x: F64(pixel % @width) * unit, y: F64(pixel / @width) * unit })
      break
    }
  }

  spots
}

// Prints what a canvas ought to show at a moment of the first city.
pub fn print_for(tab: BrowserTab, canvas: Str, issues: [Issue], now: Instant) -> Print {
  width = width_of(tab, canvas)
  print_all([Negative { issues, now, traces: standing(issues, now), width }])[0]
}

pub fn shows_portrait(tab: BrowserTab, canvas: Str, sitter: Portrait) -> Bool {
  print_portraits([sitter], width: width_of(tab, canvas))[0].is_shown(tab, canvas)
}

// Whether the front page has the close-up of an issue of the first city.
pub fn shows_call(tab: BrowserTab, number: Int) -> Bool {
  shows_portrait(tab, css("#close-up"), close_up_in(number))
}

fn width_of(tab: BrowserTab, canvas: Str) -> Int {
  tab.attribute(canvas, "width")?.to_int() else panic("the canvas has been sized")
}

// Compares the print with a canvas at 150 points, spread all over it.
pub fn Print.is_shown(self, tab: BrowserTab, canvas: Str) -> Bool {
  height = @pixels.size / 4 / @width
  for point in 1..=150 {
    (x, y) = (point * 37 % 151 * @width / 151, point * height / 151)
    shown = tab.color_at(canvas, F64(x) + 0.5, F64(y) + 0.5)
    if shown.r != @pixels[4 * (y * @width + x)] { return false }
  }

  true
}

// Whether a canvas has the pixels that a back issue's last mark on its oldest relic should change.
pub fn shows_last_mark(tab: BrowserTab, canvas: Str, city: Chronicle, number: Int) -> Bool {
  width = width_of(tab, canvas)
  negative = Negative { ..city.negative(number), width }
  prints = print_all([negative, negative.untouched()])
  zoom = F64(width) / frame_width
  spots = prints[0].changes_from(prints[1])
  spots.size >= least_mark_pixels and spots.chunks(spots.size / 40).all(run => {
    (x, y) =
      ((run[0].x * zoom).round().to_int_clamped(), (run[0].y * zoom).round().to_int_clamped())
    tab.color_at(canvas, F64(x) + 0.5, F64(y) + 0.5).r == prints[0].pixels[4 * (y * width + x)]
  })
}

// The city at some hour of the last of these nights.
fn city_after(words: [Word], ms: Int = photograph_is_taken) -> Negative {
  (issues, now) = (history(words), Instant { night: words.size - 1, ms })
  Negative { issues, now, traces: standing(issues, now), width: small_print }
}

// Gives every relic just these marks, as if some earlier night had made them.
fn Negative.marked(self, marks: [Mark]) -> Negative {
  touches = marks.map(mark => Touch { night: -1, word: :hand, mark })
  Negative { ..self, traces: @traces.map(trace => Trace { ..trace, touches }) }
}

test "until it's spelled, the city looks the same whatever the word will be" {
  set_time_limit(240s)
  prints =
    print_all(Word.all.map(word => city_after([:pear, :tide, word], ms: word_is_spelled - 1)))
  expect Word.all.filter(word => prints[Int(word)] != prints[0]) == []
}

// The finished photograph of an issue of a city, by the number on its front page.
fn Chronicle.negative(self, number: Int) -> Negative {
  (issues, now) = (@issues[..number], photographed(number - 1))
  Negative { issues, now, traces: standing(issues, now), width: small_print, seed: @seed }
}

// Adds soot to one relic, counting from the oldest.
fn Negative.blackened(self, relic: Int) -> Negative {
  var sooty = copy self
  sooty.traces[relic].touches.push(Touch { night: -1, word: :train, mark: :sooty })
  sooty
}

fn hidden_relics(cities: [Negative]) -> List<Text> {
  // Soot changes only a relic's own pixels, so it shows how much of that relic can be seen.
  clean = print_all(cities.map(city => city.marked([])))
  sooty = print_all(cities.map(city => city.marked([:sooty])))
  var hidden = List<Text>()
  for i, city in cities {
    spots = sooty[i].changes_from(clean[i])
    for trace in city.traces {
      seen = spots.count(spot => (spot.x - lot_x(trace.night)).abs() < 60.0)
      if seen < least_relic_pixels {
        hidden.push("{trace.word.text} after {city.now.night - trace.night} nights")
      }
    }
  }

  hidden
}

test "every word's relic is in sight on each of its six nights, among five others" {
  set_time_limit(240s)
  words = Word.all.list() + Word.all[..5]
  expect hidden_relics(List.filled_by(Word.all.size, first => city_after(words[..first + 6]))) == []
}

test "on other skylines too, a moon of any age is in sight on every lot" {
  set_time_limit(240s)
  seeds: List<u32> = [2, 3, 4, 5, 1933, 4_000_000_000]
  cities = List.filled_by(seeds.size, i => Negative {
    ..city_after(List.filled(6 + i, Word.moon)),
    seed: seeds[i],
  })

  expect hidden_relics(cities) == []
}

test "in No. 7 of the fourth city, the moon is in sight at the right" {
  set_time_limit(120s)
  city = after_nights(4, 7).negative(7)
  moon = city.traces.find_where(trace => trace.word == :moon) else panic("the moon is standing")
  expect city.issues[6].word == :tide
  expect Edition(Annals(city.issues), city.now).listings
    .any(it => it.name == "The moon" and it.state == "nibbled, doubled, hung with kelp")

  prints = print_all([city, city.blackened(moon)])
  expect prints[0].changes_from(prints[1]).count(spot => spot.x > 950.0) >= 4 * least_relic_pixels
}

// Leaves out what tonight has done to one relic, counting from the oldest.
fn Negative.untouched(self, relic: Int = 0) -> Negative {
  var spared = copy self
  spared.traces[relic].touches.retain(touch => touch.night != @now.night)
  spared
}

// For each history, lists the pixels that its last night changes by marking its first night's
// relic.
fn last_marks(histories: [List<Word>]) -> List<List<Spot>> {
  touched = print_all(histories.map(words => city_after(words)))
  untouched = print_all(histories.map(words => city_after(words).untouched()))
  List.filled_by(histories.size, i => touched[i].changes_from(untouched[i]))
}

// These have a relic on each kind of perch. All but the moon leave the rest of the city alone.
const sitters: List<Word> = [:moon, :door, :train, :lion, :whale]

expect sitters.map(word => staging(word).perch) == Perch.all

test "every word visibly marks last night's relic, wherever that stands" {
  set_time_limit(480s)
  sitter = sitters[each(0..sitters.size)]
  marks = last_marks(Word.all.map(word => [sitter, word].list()))
  expect Word.all.filter(word => marks[Int(word)].size < least_mark_pixels) == []
}

test "an umbrella, a hat, a nightcap, a tune and balloons all go over a relic's head" {
  set_time_limit(240s)

  // The door's top is at about 180, or 130 once the balloons have lifted it.
  heights = [(Word.rain, 170.0), (:hats, 170.0), (:dream, 170.0), (:piano, 170.0), (:hand, 100.0)]
  marks = last_marks(heights.map(((word, _)) => [Word.door, word].list()))
  for i, (_, height) in heights {
    expect marks[i].count(spot => spot.y < height and (spot.x - lot_x(0)).abs() < 80.0) >= 10
  }
}

test "a relic that's upside down wears its hat where it can be seen" {
  set_time_limit(120s)
  for hat in last_marks(sitters.map(sitter => [sitter, :giant, :hats].list())) {
    expect hat.size >= least_mark_pixels
  }
}

test "the moon's nightcap, kelp and umbrella, the oak's nest and the sun's dance all show" {
  set_time_limit(120s)
  (number, tonight, relic, mark, state) = each(
    (80, Word.dream, Word.moon, Mark.asleep, "shrunken, faded, asleep"),
    (81, :tide, :moon, :weedy, "shrunken, faded, asleep, hung with kelp"),
    (82, :rain, :moon, :sheltered, "shrunken, faded, asleep, hung with kelp, under an umbrella"),
    (150, :owl, :trees, :nested, "netted, in a nest"),
    (29, :piano, :noon, :dancing, "overgrown, asleep, askew, dancing"),
  )
  city = after_nights(1, number).negative(number)
  at = city.traces.find_where(trace => trace.word == relic) else panic("the relic is standing")
  expect city.traces[at].touches.last() == Touch { night: number - 1, word: tonight, mark }
  expect Edition(Annals(city.issues), city.now).listings.reversed()[at].state == state

  // It's on the relic, and there's enough of the relic to tell it by.
  prints = print_all([city, city.untouched(relic: at), city.blackened(at)])
  x = lot_x(city.traces[at].night)
  expect prints[0].changes_from(prints[1]).count(spot => (spot.x - x).abs() < 120.0)
    >= least_mark_pixels
  expect prints[0].changes_from(prints[2]).size >= least_relic_pixels
}

// Lists the marks that each city's last night makes, and that can't be seen in its photograph.
fn unseen_marks(cities: [Negative]) -> List<Text> {
  var unseen = List<Text>(), marks = List<(Int, Int)>()
  for i, city in cities {
    for relic, trace in city.traces {
      if trace.touches.any(touch => touch.night == city.now.night) { marks.push((i, relic)) }
    }
  }

  expect marks.size >= cities.size
  touched = print_all(cities)
  untouched = print_all(marks.map(((i, relic)) => cities[i].untouched(relic: relic)))
  for at, (i, relic) in marks {
    seen = touched[i].changes_from(untouched[at]).size
    if seen < least_mark_pixels {
      unseen.push("No. {cities[i].now.night + 1}, {cities[i].traces[relic].word.text}: {seen}")
    }
  }

  unseen
}

test "every mark of the first city's first 180 nights shows on its own night" {
  set_time_limit(480s)
  first = 30 * each(0..6) + 1
  numbers = List.filled_by(30, i => first + i).filter(number => number > 1)
  city = after_nights(1, 180)
  expect unseen_marks(numbers.map(number => city.negative(number))) == []
}

test "so does every mark of a fortnight under each of the other signs" {
  set_time_limit(240s)
  city = after_nights(u32(each(2..=5)), 20)
  expect unseen_marks(List.filled_by(14, i => city.negative(7 + i))) == []
}

test "every mark shows on a relic that's shrunken, faded, flooded and in scaffolding" {
  set_time_limit(480s)

  // The last three have the least to put a mark on.
  worn = sitters + [Word.kites, :fog, :gale]
  sitter = worn[each(0..worn.size)]
  histories = Word.all
    .map(word => [sitter, :drain, :fog, :door, :tide, word].list())
    .filter(words => city_after(words) != city_after(words).untouched())
  marks = last_marks(histories)
  expect histories.size >= 9
  for i, words in histories {
    expect (words[5], marks[i].size >= least_mark_pixels) == (words[5], true)
  }
}

test "the relics that tonight marks leave most of its marvel in sight" {
  set_time_limit(240s)

  // In each of these, a big relic steps forward next door to the marvel.
  (seed, number) = each((1, 44), (2, 115), (3, 7), (4, 42))
  crowd = after_nights(u32(seed), number).negative(number)
  alone = Negative { ..crowd, traces: crowd.traces[5..] }
  prints = print_all([crowd, crowd.blackened(5), alone, alone.blackened(0)])
  expect 3 * prints[0].changes_from(prints[1]).size > 2 * prints[2].changes_from(prints[3]).size
}

test "a moon that's being marked is still behind the towers on either side, at every age" {
  set_time_limit(120s)
  words = [Word.moon] + List.filled(each(0..5), Word.door) + [Word.hats]
  city = city_after(words)
  open_sky = Negative { ..city, traces: city.traces[..1] }
  prints = print_all([open_sky, open_sky.blackened(0)])
  moon = poses.pose(scene_after(words), city.traces[0])
  radius = 100.0 * moon.size

  // Its middle is in sight, but a little lower down, both of its rims are hidden.
  spots = prints[0].changes_from(prints[1])
    .filter(spot => (spot.y - (moon.y - radius + 25.0)).abs() < 10.0)
  expect spots.size > 50 and spots.all(spot => (spot.x - moon.x).abs() < 0.87 * radius)
}

// The city that a word leaves, once the next night is dark and before that has done anything.
fn night_after(word: Word) -> Negative { city_after([word, :door], ms: word_is_spelled - 1) }

// Whether there's a difference to be seen well clear of the first night's relic.
fn Print.differs_elsewhere(self, other: Print) -> Bool {
  @changes_from(other).count(spot => (spot.x - lot_x(0)).abs() > 230.0) >= least_mark_pixels
}

test "every word but three has weather on its own night" {
  set_time_limit(480s)
  during = print_all(Word.all.map(word => city_after([word])))
  after = print_all(Word.all.map(night_after))
  calm = Word.all.filter(word => not during[Int(word)].differs_elsewhere(after[Int(word)]))
  expect calm == [Word.tide, :twin, :fog]
}

test "litter, bent towers and the rest of the damage are still in sight the next night" {
  set_time_limit(240s)
  littering: List<Word> = [
    :winter, :hats, :trees, :bloom, :rain, :mail, :tea, :owl, :cat, :pear, :wool, :ants,
  ]
  damaging: List<Word> = [
    :gale, :melt, :grow, :twin, :gold, :eels, :dream, :tide, :drain, :noon, :fog,
  ]
  whole = print_all([Negative { ..night_after(:door), traces: [] }])[0]
  after = print_all(Word.all.map(night_after))
  for word in Word.all {
    expect after[Int(word)].differs_elsewhere(whole) == (littering + damaging).has(word)
  }
}

test "every statue stands on its plinth" {
  set_time_limit(120s)
  words = raised_by(first_seed).words()
  full = Negative { ..city_after(words + words[..6]), traces: [] }
  prints = print_all([full, Negative { ..city_after([:rain]), traces: [] }])
  spots = prints[0].changes_from(prints[1]).filter(spot => spot.y < plinth_y - 4.0)
  for index, _ in words {
    expect spots.count(spot => (spot.x - plinth_x(index)).abs() < 16.0) >= 10
  }
}

// Counts the pixels that change in the millisecond after each of these hours of the last night.
fn leaps(words: [Word], hours: [Int]) -> List<Int> {
  before = print_all(hours.map(ms => city_after(words, ms: ms)))
  after = print_all(hours.map(ms => city_after(words, ms: ms + 1)))
  List.filled_by(hours.size, i => after[i].changes_from(before[i]).size)
}

test "the moon doesn't jump out from behind the towers on its last morning" {
  set_time_limit(120s)
  expect leaps([:moon, :door, :door, :door, :door, :door], [morning_begins]) == [0]
}

test "nothing jumps as a relic's last night turns from one part to the next, marked or not" {
  set_time_limit(240s)
  words: List<Word> = [
    sitters[each(0..sitters.size)],
    :door,
    :door,
    :door,
    :tide,
    each(Word.door, :hats),
  ]
  hours = [word_is_spelled - 1, marvel_begins, marks_begin, marks_are_made, morning_begins]

  // A scaffold that's going up can tip one row of dots, but nothing as big as a mark may change.
  expect leaps(words, hours).filter(pixels => pixels >= least_mark_pixels) == []
}

test "every mark shows on a statue, in a full promenade" {
  set_time_limit(120s)
  words = raised_by(first_seed).words()
  bare = List.filled_by(words.size, plinth => figure_of(statue_of(words[plinth], []), plinth))

  // Those that are marked together stand too far apart to be taken for each other.
  row = each(0..4)
  marked = List
    .filled_by(Mark.all.size, plinth => plinth)
    .filter(plinth => (31.0 * plinth_x(plinth) / frame_width).to_int_clamped() % 4 == row)
  var dressed = copy bare
  for plinth in marked {
    dressed[plinth] = figure_of(statue_of(words[plinth], [Mark.all[plinth]]), plinth)
  }

  prints = print_all([bare, dressed].map(figures => Negative {
    ..city_after([:door]),
    width: 900,
    figures,
  }))

  spots = prints[0].changes_from(prints[1])
  expect marked.size >= 6
  expect marked.filter(plinth => spots.count(spot => (spot.x - plinth_x(plinth)).abs() < 60.0) < 30)
    == []
}

test "nothing jumps as a relic gives way to its statue, on its first visit or a later one" {
  set_time_limit(120s)
  number = each(6, 7, 9, 48)
  words = left_alone(1, number + 1)
  prints = print_all([city_after(words[..number], ms: night_length - 1), city_after(words, ms: 0)])
  expect prints[0].changes_from(prints[1]).count(spot => spot.y > 600.0) == 0
}

test "nor as a statue gets one mark and loses another" {
  set_time_limit(120s)
  words = left_alone(1, 9)
  ms = each(word_is_spelled - 1, marks_begin, marks_are_made - 1)
  prints = print_all([city_after(words, ms: ms), city_after(words, ms: ms + 1)])
  expect prints[0].changes_from(prints[1]).count(spot => spot.y > 600.0) == 0
}

// Lists the cities whose newest relic reaches a side of the frame. Its reflection may.
fn cut_off(cities: [Negative]) -> List<Word> {
  clean = print_all(cities)
  sooty = print_all(cities.map(city => city.blackened(city.traces.size - 1)))
  var words = List<Word>()
  for i, city in cities {
    spots = sooty[i].changes_from(clean[i])
    expect spots.size >= least_relic_pixels
    word = city.issues[city.now.night].word
    waterline = if staging(word).perch == :harbor { 650.0 } else { 580.0 }
    if spots.any(spot => spot.y < waterline and not (4.0 <= spot.x < frame_width - 4.0)) {
      words.push(word)
    }
  }

  words
}

test "in the second city, the steamer of No. 28 and the ant of No. 40 are whole" {
  set_time_limit(120s)
  city = after_nights(2, 40)
  expect city.issues[27].word == :tide and city.issues[39].word == :ants
  expect cut_off([city.negative(28), city.negative(40)]) == []
}

test "so is every word's relic, on both of the outer lots" {
  set_time_limit(480s)

  // Most relics sway to one side and then the other at about these seconds.
  (night, seconds) = each((3, 0.8), (4, 2.5))
  cities = Word.all.map(word => city_after(List.filled(night, Word.door) + [word]))
  expect cut_off(cities.map(city => Negative { ..city, seconds })) == []
}

// The average red, green and blue of some of a print's pixels.
pub fn Print.color_of(self, spots: [Spot]) -> List<F64> {
  zoom = F64(@width) / frame_width
  starts = spots.map(spot => {
    4 * (
      (spot.y * zoom).round().to_int_clamped() * @width + (spot.x * zoom).round().to_int_clamped()
    )
  })

  List.filled_by(3, part => starts.sum(at => F64(@pixels[at + part])) / F64(spots.size))
}

test "a flood looks like what tonight's story says it has turned to, whatever it was before" {
  set_time_limit(120s)
  stains: List<Word> = [:gold, :tea, :winter]
  open_water =
    List.filled_by(1000, i => Spot { x: 600.0 + 4.0 * F64(i % 100), y: 600.0 + 4.0 * F64(i / 100) })
  samples = print_all(stains.map(word => city_after([:tide, :door, word])))
    .map(print => print.color_of(open_water))

  tonight = stains[each(0..3)]
  [one, other] = stains.filter(word => word != tonight) else panic("there are two others")
  pasts: List<List<Word>> = [[one], [other], [one, other], [other, one], [tonight, :tide, one]]
  prints = print_all(pasts.map(past => city_after([Word.tide] + past + [tonight])))
  for i, past in pasts {
    color = prints[i].color_of(open_water)
    gaps =
      samples.map(sample => List.filled_by(3, part => (sample[part] - color[part]).abs()).sum())
    nearest = gaps.find_where(gap => gaps.all(it => gap <= it)) else panic("there are three")
    expect (past, stains[nearest]) == (past, tonight)
  }
}

test "the water is printed at the depth that the story goes by" {
  set_time_limit(120s)

  // Ice shows where the water begins, well away from the steamer.
  words = [Word.tide] + List.filled(each(0, 2, 3), Word.door) + [Word.winter]
  prints = print_all([city_after(words), city_after(words).untouched()])
  ice = prints[0].changes_from(prints[1]).filter(spot => spot.x > 600.0)
  expect ice[0].y.is_near(quay_y - flood_after(words), 4.0)
}

// Counts the lit windows among 18 low in the middle of the hotel, which no marvel bends.
fn lamps_on(words: [Word]) -> Int {
  print = print_all([Negative { ..city_after(words), width: 600 }])[0]
  var lit = 0
  for y in [402.0, 422.0, 448.0, 468.0, 488.0, 508.0] {
    for x in [578.0, 594.0, 608.0] {
      pane = List.filled_by(9, i => Spot { x: x + F64(2 * (i % 3)), y: y + F64(2 * (i / 3)) })
      if print.color_of(pane)[1] > 150.0 { lit += 1 }
    }
  }

  lit
}

test "EELS lights every window, even after DREAM or NOON, and DREAM puts them all out" {
  set_time_limit(120s)
  expect lamps_on([:rain, :moon, :eels]) == 18 and lamps_on([:rain, :eels, :dream]) == 0
  expect lamps_on([:rain, :dream, :eels]) == 18 and lamps_on([:rain, :noon, :eels]) == 18
  words = left_alone(1, 178)
  expect words[177] == :eels and lamps_on(words) == 18
}

fn city_in(seed: Int, words: [Word]) -> Negative {
  Negative { ..city_after(words), seed: u32(seed) }
}

test "the sun's nest and the moon's show in full, between towers that are twinned" {
  set_time_limit(120s)
  (seed, first) = each((1, Word.rain), (4, Word.gold))
  city = city_in(seed, [first, :twin, each(Word.noon, :moon), :owl])
  prints = print_all([city, city.untouched(relic: 2)])
  nest = prints[0].changes_from(prints[1])
  expect nest.size >= least_mark_pixels

  // A sliver of its middle wouldn't look like a nest, so both of its ends show too.
  expect nest.count(spot => spot.x < lot_x(2) - 100.0) >= least_mark_pixels
  expect nest.count(spot => spot.x > lot_x(2) + 100.0) >= least_mark_pixels
}

test "an umbrella or a nightcap isn't lost behind an older relic" {
  set_time_limit(120s)
  expect unseen_marks([
    city_in(1, [:gold, :trees, :melt, :ants, :drain, :trees, :rain]),
    city_in(3, [:grow, :grow, :rain, :trees, :noon, :trees, :train, :dream]),
    city_in(3, [:trees, :moon, :trees, :gold, :trees, :trees, :train, :wool, :cat, :rain, :dream]),
  ]) == []
}

test "nor is a tune lost in the harbor, or one umbrella under another" {
  set_time_limit(120s)
  expect unseen_marks([
    city_in(1, [:net, :trees, :mail, :gale, :trees, :pear, :drain, :grow, :drain, :drain, :piano]),
    city_in(4, [:train, :grow, :lion, :owl, :rain]),
  ]) == []
}

test "a small relic on a roof shows its mark, next door to a big one in the harbor" {
  set_time_limit(480s)
  crowd: List<Word> = each(
    [Word.ants, :melt, :drain, :eels, :grow].list(),
    [Word.melt, :melt, :ants, :eels, :grow].list(),
    [Word.twin, :drain, :moon, :melt, :tide].list(),
  )
  words = Word.all.filter(word => word.is_widespread and word != :hats)
  expect unseen_marks(words.map(word => city_after(crowd + [word]))) == []
}

test "flowers show on a cloud that's melted and shrunken, and fog on a candle by the steamer" {
  set_time_limit(120s)
  expect unseen_marks([
    city_in(6, [:rain, :melt, :gale, :drain, :bloom]),
    city_in(4, [:melt, :melt, :tide, :melt, :fog]),
  ]) == []
}

// Blackens a relic, or cleans it if it's sooty already.
fn Negative.with_soot_reversed(self, relic: Int) -> Negative {
  var cleaned = copy self
  cleaned.traces[relic].touches.retain(touch => touch.mark != :sooty)
  if cleaned == self { @blackened(relic) } else { cleaned }
}

// Lists the cities in which this relic's new gilding is too slight, or leaves it some other color.
// Soot shows which pixels are the relic's own, and they're judged in three bands. Gold has far more
// green in it than blue, which neither red nor white has.
fn poorly_gilded(cities: [Negative], relic: Int) -> List<List<Mark>> {
  gilded = print_all(cities)
  plain = print_all(cities.map(city => city.untouched(relic: relic)))
  sooty = print_all(cities.map(city => city.untouched(relic: relic).with_soot_reversed(relic)))
  var poor = List<List<Mark>>()
  for i, city in cities {
    body = sooty[i].changes_from(plain[i])
    bands = body.chunks(body.size.ceil_div(3)).map(band => gilded[i].color_of(band))
    if gilded[i].changes_from(plain[i]).size < least_mark_pixels
        or bands.any(color => color[1] - color[2] < 35.0) {
      poor.push(city.traces[relic].touches.map(touch => touch.mark))
    }
  }

  poor
}

test "a plug and a crown that are gilded in their sweaters look gold" {
  set_time_limit(120s)
  city = city_in(5, [:grow, :gold, :drain, :wool, :gold])
  expect Edition(Annals(city.issues), city.now).listings[2..4].map(it => it.state)
    == ["in a sweater, gilded", "shrunken, in a sweater, gilded"]
  expect poorly_gilded([city], 1) + poorly_gilded([city], 2) == []
}

test "whatever a relic wears, it looks gold on the night that it's gilded" {
  set_time_limit(480s)
  city = city_after([each(Word.gold, :drain, :moon), :gold])
  cities = Mark.all.filter(mark => mark != :gilded).map(mark => {
    var dressed = copy city
    dressed.traces[0].touches.insert(0, Touch { night: -1, word: :hand, mark })
    dressed
  })

  expect poorly_gilded(cities, 0) == []
}

test "every word's mark shows on the sun and the moon, between towers that are twinned" {
  set_time_limit(480s)
  sitter = each(Word.noon, :moon)
  cities = Word.all.map(word => city_after([:door, :twin, sitter, word]))
  touched = print_all(cities)
  untouched = print_all(cities.map(city => city.untouched(relic: 2)))
  seen = Word.all.map(word => touched[Int(word)].changes_from(untouched[Int(word)]).size)
  expect Word.all.filter(word => seen[Int(word)] < least_mark_pixels) == []
}

test "in a crowd that hides a relic's head, every widespread word's mark but a hat shows" {
  set_time_limit(480s)
  crowd: List<Word> = each(
    [Word.gold, :trees, :melt, :ants, :drain, :trees].list(),
    [Word.grow, :grow, :rain, :trees, :noon, :trees, :train].list(),
  )
  words = Word.all.filter(word => word.is_widespread and word != :hats)
  expect unseen_marks(words.map(word => city_after(crowd + [word]))) == []
}

// Neither red nor white has much more green in it than blue, and gold has.
pub fn is_red(color: [F64]) -> Bool { color[0] - color[1] > 40.0 and color[1] - color[2] < 15.0 }
pub fn is_white(color: [F64]) -> Bool { color[1] > 200.0 and color[1] - color[2] < 25.0 }
pub fn is_gold(color: [F64]) -> Bool { color[1] - color[2] >= 35.0 }

test "a sweater is red and white again on the night after it looked gold" {
  set_time_limit(120s)
  words: List<Word> = [:grow, :gold, :drain, :wool, :gold, :owl]
  (gilding, after) = (city_in(5, words[..5]), city_in(5, words))
  plug = Edition(Annals(after.issues), after.now).listings.first_where(it => it.word == :drain)
  expect plug?.state == "in a sweater, gilded"

  prints = print_all([gilding, gilding.blackened(2), after, after.blackened(2)])
  before = prints[0].changes_from(prints[1]).map(spot => prints[0].color_of([spot]))
  since = prints[2].changes_from(prints[3]).map(spot => prints[2].color_of([spot]))
  expect before.count(is_red) == 0 and before.count(is_gold) > before.size / 2
  expect since.count(is_red) >= least_mark_pixels and since.count(is_white) >= 20
}
