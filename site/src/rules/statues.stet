// The statues on the promenade: the marks that they wear, and the one that each night calls on.
import ./chronicle { Issue }
import ./traces { Touch, Trace, nights_standing }
import ./words { Mark, Word }

const most_marks = 3

// Its marks are oldest first. It has been waiting since the night of its last call, or else since
// its first night. `calls_from` counts the calls that it has had from each word.
pub data Statue { word: Word, marks: List<Touch>, waiting_since: Int, calls_from: List<Int> }

// `statue` is the one on that plinth, as the call leaves it.
pub data Call { plinth: Int, statue: Frozen<Statue> }

// One night's promenade. Its statues are oldest first, and are as they stood at dusk. Most are the
// same as the night before's, so the two nights share them.
pub data Promenade { at_dusk: List<Frozen<Statue>> = [], call: Call? = none }

// The statues, once the call has been made.
pub fn Promenade.statues(self) -> List<Frozen<Statue>> {
  var statues = copy @at_dusk
  if @call is some(call) { statues[call.plinth] = call.statue }
  statues
}

// The promenade on the last of these nights, given that this is the night before's.
pub fn Promenade.next(self, issues: [Issue]) -> Promenade {
  require issues.size > 0

  var at_dusk = @statues()
  if traces.last_removed(issues) is some(relic) {
    (plinth, statue) = (plinth_for(at_dusk, relic.word), Frozen.of(heir(at_dusk, relic)))
    if plinth < at_dusk.size { at_dusk[plinth] = statue } else { at_dusk.push(statue) }
  }

  call = chosen(at_dusk, issues).map(plinth => Call {
    plinth,
    statue: Frozen.of(
      at_dusk[plinth].value.called_on(issues[issues.size - 1].word, issues.size - 1)
    ),
  })

  Promenade { at_dusk, call }
}

// A word that has no statue yet gets the next plinth.
pub fn plinth_for(statues: [Frozen<Statue>], word: Word) -> Int {
  statues.find_where(statue => statue.word == word) else statues.size
}

// A relic's statue, as it will be once that relic has been removed.
pub fn heir(statues: [Frozen<Statue>], relic: Trace) -> Statue {
  var statue = statues.get(plinth_for(statues, relic.word))?.value else Statue {
    word: relic.word,
    marks: [],
    waiting_since: relic.night + nights_standing,
    calls_from: List.filled(Word.all.size, 0),
  }

  for touch in relic.touches { statue.marks = adding(statue.marks, touch) }
  statue
}

// A relic can hand down a mark that's older than those that its statue has already.
fn adding(marks: [Touch], touch: Touch) -> List<Touch> {
  if marks.any(it => it.mark == touch.mark and it.night >= touch.night) { return marks }
  var worn = marks.filter(it => it.mark != touch.mark)
  worn.insert(worn.find_where(it => it.night > touch.night) else worn.size, touch)
  if worn.size > most_marks { _ = worn.remove(0) }
  worn
}

pub fn Statue.wears(self, mark: Mark) -> Bool { @marks.any(touch => touch.mark == mark) }

// The plinth that the last of these nights calls on.
fn chosen(statues: [Frozen<Statue>], issues: [Issue]) -> Int? {
  require issues.size > 0

  caller = issues[issues.size - 1].word
  standing = issues[max(issues.size - nights_standing, 0)..]
  var best: Int? = none
  for plinth, statue in statues {
    if best is some(other) and not statue.value.goes_before(statues[other].value, caller) {
      continue
    }

    if statue.value.wears(caller.mark) or standing.any(issue => issue.word == statue.word) {
      continue
    }

    best = plinth
  }

  best
}

fn Statue.goes_before(self, other: Statue, caller: Word) -> Bool {
  (calls, others_calls) = (@calls_from[Int(caller)], other.calls_from[Int(caller)])
  calls < others_calls or (calls == others_calls and @waiting_since < other.waiting_since)
}

fn Statue.called_on(self, caller: Word, night: Int) -> Statue {
  var calls_from = copy @calls_from
  calls_from[Int(caller)] += 1
  marks = adding(@marks, Touch { night, word: caller, mark: caller.mark })
  Statue { word: @word, marks, waiting_since: night, calls_from }
}
