// All that the camera is told. It learns of marvels only through `traces.standing` and the
// night's promenade.
import ../rules/annals { Annals, depends_on_the_past }
import ../rules/signs { Sign }
import ../rules/statues { Promenade }
import ../rules/timetable {
  Instant, marks_begin, marvel_begins, morning_begins, night_length, word_is_spelled,
}
import ../rules/traces { Trace }
import ./neon { Neon }
import ./skyline { Tower }

// `seconds` is the reader's own time, which no pace speeds up. It drives the sign's stutter, and
// the ripples and flutters, which go on in a back issue while its `now` stands still.
pub data Scene {
  towers: List<Tower>,
  neon: Neon,
  now: Instant,
  seconds: F64,
  traces: List<Trace>,
  promenade: Promenade,

  // The relics that tonight marks, by their own nights. It's kept apart from `traces`, so that the
  // darkroom can take a mark away and leave its wearer standing just where it was.
  prominent: List<Int>,
}

pub fn Scene.new(seed: u32, sign: Sign, annals: Annals, now: Instant, seconds: F64) -> Scene {
  require now.night < annals.issues.size
  claim result.now == now and result.neon == Neon(sign, annals.issues[now.night].lit)
  claim result.traces == traces.standing(annals.issues, now)
  claim result.promenade == annals.promenade(now)
  claim every night: Int {
    result.prominent.has(night) == (any trace in result.traces {
      trace.night == night and any touch in trace.touches { touch.night == now.night }
    })
  }

  standing = traces.standing(annals.issues, now)
  marked = standing.filter(trace => trace.touches.any(touch => touch.night == now.night))
  Scene {
    towers: skyline.towers(seed),
    neon: Neon(sign, annals.issues[now.night].lit),
    now,
    seconds,
    traces: standing,
    promenade: annals.promenade(now),
    prominent: marked.map(trace => trace.night),
  }
}

// Apart from the sign itself, nothing in a scene depends on a word that has yet to be spelled.
pub proof fn gives_nothing_away(
  seed: u32,
  sign: Sign,
  one: Annals,
  other: Annals,
  now: Instant,
  seconds: F64,
) {
  require now.night < one.issues.size and now.night < other.issues.size
  require one.issues[..now.nights_spelled()] == other.issues[..now.nights_spelled()]

  spec seen = Scene(seed, sign, one, now, seconds)
  claim identical(seen, Scene { ..Scene(seed, sign, other, now, seconds), neon: seen.neon })

  depends_on_the_past(one, other, now)
}

// Runs from 0 in the twilight between two nights to 1 in the dead of one.
pub fn Scene.darkness(self) -> F64 {
  @now.progress(0, word_is_spelled) - @now.progress(morning_begins, night_length)
}

// A relic that tonight marks is prominent, so that its new mark can be seen. This rises from 0 to 1
// in time for the mark, and falls back in the morning. It moves the relic clear of the flood and
// the marvel (poses.stet), brings it in front (planes.stet), brings out the mark (marks.stet), and
// makes the towers and the water's stains give way (aftermath.stet and stains.stet).
pub fn Scene.prominence(self, trace: Trace) -> F64 {
  if not @prominent.has(trace.night) { return 0.0 }
  @now.progress(marvel_begins, marks_begin) - @now.progress(morning_begins, night_length)
}
