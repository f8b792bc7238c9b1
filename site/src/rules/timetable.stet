// The hours of a night, in milliseconds from dusk.
import ./easing { ramp }

pub const stutter_begins = 1500
pub const word_is_spelled = 4500
pub const marvel_begins = 5500
pub const marvel_has_arrived = 10_500
pub const marks_begin = 10_000
pub const marks_are_made = 14_000
pub const photograph_is_taken = 16_000
pub const morning_begins = 22_000
pub const night_length = 26_000

pub data Instant { night: Int, ms: Int } where night >= 0 and 0 <= ms < night_length

// The moment that a night is remembered by, when its marvel has done all that it will.
pub fn photographed(night: Int) -> Instant { Instant { night, ms: photograph_is_taken } }

pub fn Instant.is_spelled(self) -> Bool { @ms >= word_is_spelled }

// Counts the nights whose words have been seen on the sign.
pub fn Instant.nights_spelled(self) -> Int {
  claim result == @night + (if @ms >= word_is_spelled { 1 } else { 0 })

  if @is_spelled() { @night + 1 } else { @night }
}

// Eases from 0 to 1 between two of tonight's hours.
pub fn Instant.progress(self, start: Int, end: Int) -> F64 { ramp(F64(@ms), F64(start), F64(end)) }
