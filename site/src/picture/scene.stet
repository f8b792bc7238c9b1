// All that the camera is told. It learns of marvels only through `traces.standing`.
import ../rules/chronicle { Chronicle, Issue }
import ../rules/signs { Sign }
import ../rules/timetable { Instant, morning_begins, night_length, word_is_spelled }
import ../rules/traces { Trace }
import ../rules/words { Word }
import ./motion { ramp }
import ./skyline { Tower }

// `seconds` drives ripples and flutters, which go on in a back issue while its `now` stands still.
pub data Scene {
  towers: List<Tower>,
  sign: Sign,
  issue: Issue,
  now: Instant,
  seconds: F64,
  traces: List<Trace>,
  statues: List<Word>,
}

pub fn Scene.new(chronicle: Chronicle, now: Instant, seconds: F64) -> Scene {
  Scene {
    towers: skyline.towers(chronicle.seed),
    sign: chronicle.sign,
    issue: chronicle.issues[now.night],
    now,
    seconds,
    traces: traces.standing(chronicle.issues, now),
    statues: traces.statues(chronicle.issues, now),
  }
}

// Eases from 0 to 1 between two of tonight's hours.
pub fn Scene.progress(self, start: Int, end: Int) -> F64 {
  ramp(F64(@now.ms), F64(start), F64(end))
}

// Runs from 0 in the twilight between two nights to 1 in the dead of one.
pub fn Scene.darkness(self) -> F64 {
  @progress(0, word_is_spelled) - @progress(morning_begins, night_length)
}
