// Where each letter of the sign hangs, and how brightly it burns.
import ../rules/signs { Sign }
import ../rules/timetable { Instant, morning_begins, night_length, stutter_begins, word_is_spelled }
import ./motion { blend, frame_width, ramp, scatter }

pub const letter_pitch = 44.0
pub const row_pitch = 76.0
pub const first_row_y = 58.0

// A stuttering tube holds each state for this long. At a steady pace, that is under three flashes a
// second.
const stutter_ms = 180

// The whole sign comes back on over the last moments of the day.
const warm_up_ms = 900

// `x` and `y` are the letter's center.
pub data Tube { place: Int, letter: u8, x: F64, y: F64 }

pub fn tubes(sign: Sign) -> List<Tube> {
  var all = List<Tube>(), row_start = 0
  for row, line in sign.text.lines() {
    for column, letter in line.bytes {
      if letter == ' ' { continue }
      x = frame_width / 2.0 + (F64(column) - F64(line.size - 1) / 2.0) * letter_pitch
      all.push(Tube { place: row_start + column, letter, x, y: first_row_y + F64(row) * row_pitch })
    }

    row_start += line.size + 1
  }

  all
}

// Runs from 0 for a dead tube to 1 for one that's fully lit.
pub fn brightness(lit: [Int], now: Instant, place: Int) -> F64 {
  // From the moment that the word is spelled until morning, its letters burn and no others do.
  claim if word_is_spelled <= now.ms <= morning_begins {
    result == (if lit.has(place) { 1.0 } else { 0.0 })
  }

  if lit.has(place) { return 1.0 }
  if now.is_spelled() {
    return ramp(F64(now.ms), F64(night_length - warm_up_ms), F64(night_length))
  }

  if now.ms < stutter_begins { return 1.0 }

  dies_at = blend(F64(stutter_begins) + 600.0, F64(word_is_spelled), scatter(place, now.night))
  failing = ramp(F64(now.ms), F64(stutter_begins), dies_at)
  if scatter(place + 64 * (now.ms / stutter_ms), now.night) > failing {
    1.0 - failing / 2.0
  } else {
    0.0
  }
}
