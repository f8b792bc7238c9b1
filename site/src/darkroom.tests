// Each of these compares photographs that differ in just one thing, so any change is that thing's.
import test_tabs { open_tab }
import ./picture/motion { frame_width }
import ./picture/skyline { lot_x }
import ./rules/timetable { photograph_is_taken, word_is_spelled }
import ./rules/traces { Touch, history, standing }
import ./rules/words { Mark, Word }

with test_tabs, Darkroom = Closed {}

const small_print = 300

// A pixel has plainly changed if its red, green or blue has moved by more than this, out of 255.
const plain_change = 40

const least_relic_pixels = 100

pub data Print { width: Int, pixels: List<u8> }

// Where a pixel is, in the photograph's own units.
data Spot { x: F64, y: F64 }

pub fn print_all(negatives: [Negative]) -> List<Print> {
  done = Darkroom.hang_up.calls.size
  for negative in negatives { Darkroom.next_negative.answer_next(negative) }
  open_tab("/", browser: "darkroom").close()
  hung = Darkroom.hang_up.calls[done..].map(call => call.args.pixels)
  List.filled_by(negatives.size, i => Print { width: negatives[i].width, pixels: hung[i] })
}

fn Print.changes_from(self, other: Print) -> List<Spot> {
  unit = frame_width / F64(@width)
  var spots = List<Spot>()
  for pixel in 0..@pixels.size / 4 {
    for at in 4 * pixel..4 * pixel + 3 {
      if (Int(@pixels[at]) - other.pixels[at]).abs() <= plain_change { continue }
      spots.push(Spot { x: F64(pixel % @width) * unit, y: F64(pixel / @width) * unit })
      break
    }
  }

  spots
}

// The city at some hour of the last of these nights.
fn city_after(words: [Word], ms: Int = photograph_is_taken) -> Negative {
  (issues, now) = (history(words), Instant { night: words.size - 1, ms })
  Negative { issues, now, traces: standing(issues, now), width: small_print }
}

// Gives every relic just these marks, as if some earlier night had made them.
fn Negative.marked(self, marks: [Mark]) -> Negative {
  touches = marks.map(mark => Touch { night: -1, word: :hand, mark })
  Negative { ..self, traces: @traces.map(trace => Trace { ..trace, touches }) }
}

test "until it's spelled, the city looks the same whatever the word will be" {
  set_time_limit(240s)
  prints =
    print_all(Word.all.map(word => city_after([:pear, :tide, word], ms: word_is_spelled - 1)))
  expect Word.all.filter(word => prints[Int(word)] != prints[0]) == []
}

test "every word's relic is in sight on each of its six nights, among five others" {
  set_time_limit(240s)
  words = Word.all.list() + Word.all[..5]
  cities = List.filled_by(Word.all.size, first => city_after(words[..first + 6]))

  // Soot changes only a relic's own pixels, so it shows how much of that relic can be seen.
  clean = print_all(cities.map(city => city.marked([])))
  sooty = print_all(cities.map(city => city.marked([:sooty])))
  var hidden = List<Text>()
  for i, city in cities {
    spots = sooty[i].changes_from(clean[i])
    for trace in city.traces {
      seen = spots.count(spot => (spot.x - lot_x(trace.night)).abs() < 60.0)
      if seen < least_relic_pixels {
        hidden.push("{trace.word.text} after {city.now.night - trace.night} nights")
      }
    }
  }

  expect hidden == []
}
