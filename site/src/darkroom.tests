// The tools for testing whole photographs. The tests themselves are in prints/. Most compare two
// photographs that differ in just one thing, so that any change is that thing's.
import test_tabs { BrowserTab, css, open_tab }
import ./picture/motion { frame_width }
import ./picture/portrait { close_up_in }
import ./rules/timetable { photograph_is_taken }
import ./rules/traces { Touch, standing }
import ./rules/words { Mark }

with test_tabs, Darkroom = Closed {}

const small_print = 300

// The prints are made while the page loads, which a test gives only thirty seconds.
const prints_per_load = 13

// A pixel has plainly changed if its red, green or blue has moved by more than this, out of 255.
const plain_change = 40

// Something is in sight if it covers this many pixels of a small print, which has 54,000.
pub const least_relic_pixels = 100
pub const least_mark_pixels = 50

pub data Print { width: Int, pixels: List<u8> }

// Where a pixel is, in the photograph's own units.
pub data Spot { x: F64, y: F64 }

// A print, and the pixels in which it plainly differs from another.
pub data Comparison { print: Print, changes: List<Spot> }

// The city at some hour of the last of these nights.
pub fn negative_of(issues: [Issue], seed: u32 = 1, ms: Int = photograph_is_taken) -> Negative {
  now = Instant { night: issues.size - 1, ms }
  Negative { issues, now, traces: standing(issues, now), width: small_print, seed }
}

// Leaves out what tonight has done to one relic. Here and below, relics count from the oldest.
pub fn without_new_mark(city: Negative, relic: Int) -> Negative {
  var spared = copy city
  spared.traces[relic].touches.retain(touch => touch.night != city.now.night)
  spared
}

// Blackens a relic, or cleans it if it's sooty already. That changes only the relic's own pixels,
// so it shows how much of the relic can be seen.
pub fn with_soot_reversed(city: Negative, relic: Int) -> Negative {
  var reversed = copy city
  reversed.traces[relic].touches.retain(touch => touch.mark != :sooty)
  if reversed == city { reversed.traces[relic].touches.push(old_touch(:sooty)) }
  reversed
}

// A mark that no night of the history made.
pub fn old_touch(mark: Mark) -> Touch { Touch { night: -1, word: :hand, mark } }

// A negative that's listed several times is printed only once.
pub fn print_all(negatives: [Negative]) -> List<Print> {
  var different = List<Negative>()
  for negative in negatives {
    if not different.has(negative) { different.push(negative) }
  }

  done = Darkroom.hang_up.calls.size
  for batch in different.chunks(prints_per_load) {
    for negative in batch { Darkroom.next_negative.answer_next(negative) }
    open_tab("/", browser: "darkroom").close()
  }

  hung = Darkroom.hang_up.calls[done..].map(call => call.args.pixels)
  negatives.map(negative => {
    Print { width: negative.width, pixels: hung[different.find(negative) else panic("it's there")] }
  })
}

pub fn print_portraits(portraits: [Portrait], width: Int = small_print) -> List<Print> {
  done = Darkroom.hang_up.calls.size
  for batch in portraits.chunks(2 * prints_per_load) {
    for sitter in batch { Darkroom.next_portrait.answer_next((sitter, width)) }
    open_tab("/", browser: "darkroom").close()
  }

  Darkroom.hang_up.calls[done..].map(call => Print { width, pixels: call.args.pixels })
}

// Prints each pair, and compares its first with its second.
pub fn compare_all(pairs: [(Negative, Negative)]) -> List<Comparison> {
  print_all(pairs.flat_map(((one, other)) => [one, other].list()))
    .chunks(2)
    .map(both => Comparison { print: both[0], changes: both[0].changes_from(both[1]) })
}

pub fn changes_between(one: Negative, other: Negative) -> List<Spot> {
  compare_all([(one, other)])[0].changes
}

// Lists the pixels that change in each city, when it's altered in this way.
pub fn changes_when(cities: [Negative], altered: fn(Negative) -> Negative) -> List<List<Spot>> {
  compare_all(cities.map(city => (city, altered(city)))).map(it => it.changes)
}

pub fn Print.changes_from(self, other: Print) -> List<Spot> {
  unit = frame_width / F64(@width)
  var spots = List<Spot>()
  for pixel in 0..@pixels.size / 4 {
    for at in 4 * pixel..4 * pixel + 3 {
      if (Int(@pixels[at]) - other.pixels[at]).abs() <= plain_change { continue }
      spots.push(Spot { x: F64(pixel % @width) * unit, y: F64(pixel / @width) * unit })
      break
    }
  }

  spots
}

// The average red, green and blue of some of a print's pixels.
pub fn Print.color_of(self, spots: [Spot]) -> List<F64> {
  starts = spots.map(spot => @pixel_at(spot)).map(((x, y)) => 4 * (y * @width + x))
  List.filled_by(3, part => starts.sum(at => F64(@pixels[at + part])) / F64(spots.size))
}

fn Print.pixel_at(self, spot: Spot) -> (Int, Int) {
  zoom = F64(@width) / frame_width
  ((spot.x * zoom).round().to_int_clamped(), (spot.y * zoom).round().to_int_clamped())
}

// Neither red nor white has much more green in it than blue, and gold has.
pub fn is_red(color: [F64]) -> Bool { color[0] - color[1] > 40.0 and color[1] - color[2] < 15.0 }
pub fn is_white(color: [F64]) -> Bool { color[1] > 200.0 and color[1] - color[2] < 25.0 }
pub fn is_gold(color: [F64]) -> Bool { color[1] - color[2] >= 35.0 }

// Prints what a canvas ought to show for the last of these issues of the first city.
pub fn print_for(tab: BrowserTab, canvas: Str, issues: [Issue]) -> Print {
  print_all([Negative { ..negative_of(issues), width: width_of(tab, canvas) }])[0]
}

// Compares the print with a canvas at 150 points, spread all over it.
pub fn Print.is_shown(self, tab: BrowserTab, canvas: Str) -> Bool {
  height = @pixels.size / 4 / @width
  for point in 1..=150 {
    if not @matches(tab, canvas, (point * 37 % 151 * @width / 151, point * height / 151)) {
      return false
    }
  }

  true
}

// Whether a canvas has the pixels that the last of these issues changes by marking its oldest
// relic.
pub fn shows_last_mark(tab: BrowserTab, canvas: Str, issues: [Issue]) -> Bool {
  city = Negative { ..negative_of(issues), width: width_of(tab, canvas) }
  Comparison { print, changes } = compare_all([(city, without_new_mark(city, 0))])[0]
  changes.size >= least_mark_pixels
    and changes.chunks(changes.size / 40)
      .all(run => print.matches(tab, canvas, print.pixel_at(run[0])))
}

pub fn shows_portrait(tab: BrowserTab, canvas: Str, sitter: Portrait) -> Bool {
  print_portraits([sitter], width: width_of(tab, canvas))[0].is_shown(tab, canvas)
}

// Whether the front page has the close-up of an issue of the first city.
pub fn shows_call(tab: BrowserTab, number: Int) -> Bool {
  shows_portrait(tab, css("#close-up"), close_up_in(number))
}

fn Print.matches(self, tab: BrowserTab, canvas: Str, pixel: (Int, Int)) -> Bool {
  (x, y) = pixel
  tab.color_at(canvas, F64(x) + 0.5, F64(y) + 0.5).r == @pixels[4 * (y * @width + x)]
}

fn width_of(tab: BrowserTab, canvas: Str) -> Int {
  tab.attribute(canvas, "width")?.to_int() else panic("the canvas has been sized")
}
