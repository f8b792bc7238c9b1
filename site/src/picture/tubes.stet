// Where each letter of the sign hangs, and how brightly it burns.
import ../rules/easing { ramp }
import ../rules/signs { Sign }
import ../rules/timetable { Instant, morning_begins, night_length, stutter_begins, word_is_spelled }
import ./motion { frame_width, scatter }

pub const letter_pitch = 44.0
pub const row_pitch = 76.0
pub const first_row_y = 58.0

// A failing tube strikes once in this much of the reader's own time, however fast the night goes,
// and between strikes it can only die. So it takes over twice this long to go dark four times.
const stutter_ms = 630

// The whole sign comes back on over the last moments of the day.
const warm_up_ms = 900

// `x` and `y` are the letter's center.
pub data Tube { place: Int, letter: u8, x: F64, y: F64 }

pub fn tubes(sign: Sign) -> List<Tube> {
  var all = List<Tube>(), row_start = 0
  for row, line in sign.text.lines() {
    for column, letter in line.bytes {
      if letter == ' ' { continue }
      x = frame_width / 2.0 + (F64(column) - F64(line.size - 1) / 2.0) * letter_pitch
      all.push(Tube { place: row_start + column, letter, x, y: first_row_y + F64(row) * row_pitch })
    }

    row_start += line.size + 1
  }

  all
}

// Runs from 0 for a dead tube to 1 for one that's fully lit. `watched_ms` is the reader's own time.
pub fn brightness(lit: [Int], now: Instant, watched_ms: Size, place: Int) -> F64 {
  // From the moment that the word is spelled until morning, its letters burn and no others do.
  claim if word_is_spelled <= now.ms <= morning_begins {
    result == (if lit.has(place) { 1.0 } else { 0.0 })
  }

  if lit.has(place) { return 1.0 }
  if now.is_spelled() {
    return ramp(F64(now.ms), F64(night_length - warm_up_ms), F64(night_length))
  }

  if now.ms < stutter_begins { return 1.0 }

  // The nearer it is to death, the less of each beat it holds on for.
  life = 600 + pick(word_is_spelled - stutter_begins - 600, place, now.night)
  age = now.ms - stutter_begins
  clock = tube_clock(watched_ms, now.night, place)
  strain = clock % stutter_ms + pick(stutter_ms, place + 64 * (clock / stutter_ms), now.night)
  if strain * life >= 2 * stutter_ms * (life - age) { return 0.0 }
  1.0 - F64(age) / F64(word_is_spelled - stutter_begins) / 2.0
}

// The tubes are out of step with each other.
fn tube_clock(watched_ms: Size, night: Int, place: Int) -> Int {
  watched_ms + pick(stutter_ms, place + 32, night)
}

// Gives a whole number below `limit`, as `scatter` gives a fraction.
fn pick(limit: Int, index: Int, salt: Int) -> Int {
  require limit > 0
  claim 0 <= result < limit

  (scatter(index, salt) * F64(limit)).to_int_clamped(0, limit - 1)
}

// One frame of a night: its hour, and the reader's own time.
pub data Frame { now: Instant, watched_ms: Size }

spec fn is_dark(lit: [Int], place: Int, frame: Frame) -> Bool {
  brightness(lit, frame.now, frame.watched_ms, place) < 0.5
}

// The clock may have run at any speed between the two, or stood still.
spec fn follows(later: Frame, earlier: Frame) -> Bool {
  later.now.night == earlier.now.night
    and earlier.now.ms <= later.now.ms <= morning_begins
    and earlier.watched_ms <= later.watched_ms
}

spec fn beat(place: Int, frame: Frame) -> Int {
  tube_clock(frame.watched_ms, frame.now.night, place) / stutter_ms
}

proof fn comes_back_on_a_later_beat(lit: [Int], place: Int, out: Frame, back: Frame) {
  require follows(back, out) and is_dark(lit, place, out) and not is_dark(lit, place, back)
  claim beat(place, out) < beat(place, back)
}

// If a tube is dark in four frames of a night, and has come back between each two of them, then the
// first and the last are well over a second apart.
pub proof fn flashes_slowly(lit: [Int], place: Int, frames: [Frame; 7]) {
  require every i in 1..7 { follows(frames[i], frames[i - 1]) }
  require every i, frame in frames { is_dark(lit, place, frame) == (i % 2 == 0) }
  claim frames[6].watched_ms - frames[0].watched_ms > 1250

  comes_back_on_a_later_beat(lit, place, frames[0], frames[1])
  comes_back_on_a_later_beat(lit, place, frames[2], frames[3])
  comes_back_on_a_later_beat(lit, place, frames[4], frames[5])
}
