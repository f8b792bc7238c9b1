// How a marvel comes on, wears away and leaves. The photograph and the story both go by this.
import ./easing { blend, ramp }
import ./timetable {
  Instant, marks_are_made, marks_begin, marvel_begins, marvel_has_arrived, morning_begins,
  night_length,
}
import ./traces { Touch, Trace, nights_standing }
import ./words { Mark, Word }

// Counts the nights since the dusk of a trace's own, with their fraction.
pub fn age(now: Instant, trace: Trace) -> F64 {
  F64(now.night - trace.night) + F64(now.ms) / F64(night_length)
}

// This and the two below run from 0 to 1.
pub fn arrival(now: Instant, trace: Trace) -> F64 {
  if trace.night == now.night { now.progress(marvel_begins, marvel_has_arrived) } else { 1.0 }
}

pub fn departure(now: Instant, trace: Trace) -> F64 {
  if is_last_night(now, trace) { now.progress(morning_begins, night_length) } else { 0.0 }
}

pub fn amount_made(now: Instant, touch: Touch) -> F64 {
  if touch.night == now.night { now.progress(marks_begin, marks_are_made) } else { 1.0 }
}

pub fn is_last_night(now: Instant, trace: Trace) -> Bool {
  now.night == trace.night + nights_standing - 1
}

// How much is left of a word's effect. It's 1 on the night, and wears away over those that follow.
pub fn lingering(now: Instant, standing: [Trace], word: Word) -> F64 {
  var most = 0.0
  for trace in standing {
    if trace.word == word { most = max(most, strength(now, trace)) }
  }

  most
}

pub fn strength(now: Instant, trace: Trace) -> F64 {
  var left = arrival(now, trace) * (1.0 - ramp(age(now, trace), 1.0, F64(nights_standing)))
  for touch in trace.touches {
    left *= blend(1.0, multiplier(touch.mark), amount_made(now, touch))
  }

  left
}

table multiplier(mark: Mark) -> F64 {
  :swollen             => 1.6
  :shrunken or :melted => 0.1
  else                 => 1.0
}

// How far the water is above the quay. It's negative if the harbor has been drained.
pub fn flood_depth(now: Instant, standing: [Trace]) -> F64 {
  62.0 * lingering(now, standing, :tide) - 34.0 * min(lingering(now, standing, :drain), 1.0)
}
