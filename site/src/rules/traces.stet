// What the marvels leave behind, and what later nights do to it. The picture draws only what's
// here.
//
// - A `Trace` is the record of what one night's marvel has left. Its relic is the thing that the
//   reader sees, such as the moon. That has no type, since it's just the word's sprite and name.
// - A `Mark`, in words.stet, is a kind of thing that can be done to a relic, such as `:hatted`.
// - A `Touch` is one occasion of that: the mark, the night, and the word that made it. A trace
//   lists its touches, and hands them down to its word's statue.
// - A `Marking`, in picture/marks.stet, is how a touch looks in one frame: how much of the mark has
//   been made, and how prominent it is.
import ./chronicle { Issue }
import ./encounters { encounter }
import ./timetable { Instant, word_is_spelled }
import ./words { Mark, Word }

// A trace stands for this many nights, counting its own, and then gives way to a statue.
pub const nights_standing = 6

pub data Touch { night: Int, word: Word, mark: Mark }
pub data Trace { night: Int, word: Word, touches: List<Touch> }

// Whether someone who had watched until `now` would have seen the sign say `word` on that night.
spec fn was_spelled(issues: [Issue], now: Instant, night: Int, word: Word) -> Bool {
  0 <= night <= now.night
    and night < issues.size
    and issues[night].word == word
    and (night < now.night or now.ms >= word_is_spelled)
}

// Lists the traces in the city, oldest first.
pub fn standing(issues: [Issue], now: Instant) -> List<Trace> {
  require now.night < issues.size

  // Nothing is there, and nothing has been done to it, unless it was spelled first.
  claim every trace in result { was_spelled(issues, now, trace.night, trace.word) }
  claim every trace in result {
    every touch in trace.touches {
      touch.night > trace.night and was_spelled(issues, now, touch.night, touch.word)
    }
  }

  // Each of the last six nights has left one trace once it's spelled, and no older night has.
  spec oldest = max(now.night - 5, 0)
  claim result.size == now.night - oldest + (if now.ms >= word_is_spelled { 1 } else { 0 })
  claim every i, trace in result { trace.night == oldest + i }

  // Every trace but the newest has been acted upon by the night after it.
  claim every i in 0..result.size - 1 {
    result[i].touches.size > 0 and result[i].touches[0].night == result[i].night + 1
  }

  // Nor does any mark depend on a word that's still to come.
  claim every trace in result {
    trace.touches == touches(issues[..now.nights_spelled()], trace.night)
  }

  // Once the word is spelled, each has just the new mark that it leaves.
  claim if now.is_spelled() {
    every trace in result {
      every mark: Mark {
        trace.touches.has(Touch { night: now.night, word: issues[now.night].word, mark })
          == leaves(issues, trace.night, now.night, mark)
      }
    }
  }

  spelled = issues[..now.nights_spelled()]
  var traces = List<Trace>()
  for night in nights_cleared(now)..spelled.size {
    traces.push(Trace { night, word: spelled[night].word, touches: touches(spelled, night) })
  }

  traces
}

// The trace that's cleared away on the morning after the last of these nights.
pub fn leaving(issues: [Issue]) -> Trace? {
  claim (result is none) == (issues.size < 6)
  claim if result is some(trace) {
    trace.night == issues.size - 6
      and trace.word == issues[trace.night].word
      and every touch in trace.touches { was_left(issues, trace.night, touch) }
  }

  night = issues.size - nights_standing
  if night < 0 { return none }
  Trace { night, word: issues[night].word, touches: touches(issues, night) }
}

pub spec fn was_left(issues: [Issue], origin: Int, touch: Touch) -> Bool {
  leaves(issues, origin, touch.night, touch.mark) and issues[touch.night].word == touch.word
}

fn nights_cleared(now: Instant) -> Int { max(now.night + 1 - nights_standing, 0) }

// Lists what later nights have done to one night's trace.
fn touches(issues: [Issue], origin: Int) -> List<Touch> {
  require 0 <= origin < issues.size
  claim every touch in result {
    origin < touch.night < issues.size and issues[touch.night].word == touch.word
  }

  claim every touch in result { leaves(issues, origin, touch.night, touch.mark) }
  claim every night in origin + 1..issues.size {
    every mark: Mark {
      if leaves(issues, origin, night, mark) {
        result.has(Touch { night, word: issues[night].word, mark })
      }
    }
  }

  claim if origin + 1 < issues.size { result.size > 0 and result[0].night == origin + 1 }

  var made = List<Touch>()
  for night in origin + 1..issues.size {
    mark = new_mark(issues, origin, night) else continue
    made.push(Touch { night, word: issues[night].word, mark })
  }

  made
}

// The mark that a later night leaves on one night's trace. A mark is only made once.
pub fn new_mark(issues: [Issue], origin: Int, night: Int) -> Mark? {
  require 0 <= origin < night < issues.size
  claim if result is some(mark) {
    leaves(issues, origin, night, mark)
  } else {
    every mark: Mark { not leaves(issues, origin, night, mark) }
  }

  resident = issues[origin].word
  mark = try mark_made(issues[night].word, resident, night - origin)
  for earlier in origin + 1..night {
    if mark_made(issues[earlier].word, resident, earlier - origin) == mark { return none }
  }

  mark
}

// Whether a night makes this mark on an earlier night's trace, and none has done so before it.
pub spec fn leaves(issues: [Issue], origin: Int, night: Int, mark: Mark) -> Bool {
  0 <= origin < night < issues.size
    and mark_made(issues[night].word, issues[origin].word, night - origin) == mark
    and every earlier in origin + 1..night {
      mark_made(issues[earlier].word, issues[origin].word, earlier - origin) != mark
    }
}

pub proof fn ignores_later_nights(one: [Issue], other: [Issue], night: Int) {
  require 0 <= night < one.size and night < other.size and one[..=night] == other[..=night]
  claim every origin in 0..night {
    every mark: Mark {
      leaves(one, origin, night, mark) == leaves(other, origin, night, mark)
    }
  }
}

fn mark_made(newcomer: Word, resident: Word, nights_apart: Int) -> Mark? {
  if encounter(newcomer, resident) is some(meeting) { return meeting.mark }
  if nights_apart == 1 or newcomer.is_widespread { newcomer.mark } else { none }
}
