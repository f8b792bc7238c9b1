// The statues on the promenade: the marks that they wear, and the one that each night calls on.
import ./chronicle { Issue }
import ./traces { Touch, Trace, nights_standing, was_left }
import ./words { Mark, Word }

const most_marks = 3

// It has been waiting since the night of its last call, or else since its first night. `calls_from`
// counts the calls that it has had from each word.
pub type Statue {
  pub readonly word: Word,
  pub readonly marks: List<Touch>,
  pub readonly waiting_since: Int,
  calls_from: List<Int>,
}
  claim is_outfit(@marks) and @calls_from.size == Word.all.size

// At most three marks, all different, oldest first.
spec fn is_outfit(marks: [Touch]) -> Bool {
  marks.size <= 3 and every later in 0..marks.size {
    every earlier in 0..later {
      marks[earlier].mark != marks[later].mark and marks[earlier].night <= marks[later].night
    }
  }
}

// `statue` is the one on that plinth, as the call leaves it.
pub data Call { plinth: Int, statue: Frozen<Statue> }

// One night's promenade. Its statues are oldest first, and are as they stood at dusk. Most are the
// same as the night before's, so the two nights share them.
pub data Promenade { at_dusk: List<Frozen<Statue>> = [], call: Call? = none }
  where call is not some(made)
    or (0 <= made.plinth < at_dusk.size and made.statue.word == at_dusk[made.plinth].word)

// The statues, once the call has been made.
pub fn Promenade.statues(self) -> List<Frozen<Statue>> {
  var statues = copy @at_dusk
  if @call is some(call) { statues[call.plinth] = call.statue }
  statues
}

// The promenade on the last of these nights, given that this is the night before's.
pub fn Promenade.next(self, issues: [Issue]) -> Promenade {
  require issues.size > 0
  claim identical(result.at_dusk, @after_morning(issues[..issues.size - 1]))

  // There's a call if any statue may have one, and it adds only the word's usual mark.
  spec caller = issues[issues.size - 1].word
  claim (result.call is none)
    == every statue in result.at_dusk { not may_call(issues, statue.value) }
  claim if result.call is some(call) {
    may_call(issues, result.at_dusk[call.plinth].value) and every touch in call.statue.marks {
      result.at_dusk[call.plinth].marks.has(touch)
        or touch == Touch { night: issues.size - 1, word: caller, mark: caller.mark }
    }
  }

  night = issues.size - 1
  at_dusk = @after_morning(issues[..night])
  plinth = chosen(at_dusk, issues) else return Promenade { at_dusk }
  statue = Frozen.of(at_dusk[plinth].value.called_on(issues[night].word, night))
  Promenade { at_dusk, call: Call { plinth, statue } }
}

// The statues on the morning after the last of these nights, given that this is that night's.
pub fn Promenade.after_morning(self, issues: [Issue]) -> List<Frozen<Statue>> {
  // Each statue stays on its plinth, and the relic that's removed gets one if it has none.
  spec origin = issues.size - 6
  spec is_new = origin >= 0 and every statue in @at_dusk { statue.word != issues[origin].word }
  claim result.size == @at_dusk.size + (if is_new { 1 } else { 0 })
  claim every plinth, statue in result {
    statue.word
      == (if plinth < @at_dusk.size { @at_dusk[plinth].word } else { issues[origin].word })
  }

  // A statue has no new mark but those that its relic was given.
  claim every statue in result {
    every touch in statue.marks {
      (any former in @statues() { former.word == statue.word and former.marks.has(touch) })
        or (was_left(issues, origin, touch) and issues[origin].word == statue.word)
    }
  }

  var standing = @statues()
  if traces.leaving(issues) is some(relic) {
    (plinth, statue) = (plinth_for(standing, relic.word), Frozen.of(heir(standing, relic)))
    if plinth < standing.size { standing[plinth] = statue } else { standing.push(statue) }
  }

  standing
}

// A word that has no statue yet gets the next plinth.
pub fn plinth_for(statues: [Frozen<Statue>], word: Word) -> Int {
  statues.find_where(statue => statue.word == word) else statues.size
}

// A relic's statue, as it will be once that relic has been removed.
pub fn heir(statues: [Frozen<Statue>], relic: Trace) -> Statue {
  claim result.word == relic.word
  claim every touch in result.marks {
    relic.touches.has(touch)
      or any statue in statues { statue.word == relic.word and statue.marks.has(touch) }
  }

  var statue = statues.get(plinth_for(statues, relic.word))?.value else Statue {
    word: relic.word,
    marks: [],
    waiting_since: relic.night + nights_standing,
    calls_from: List.filled(Word.all.size, 0),
  }

  for touch in relic.touches { statue.marks = adding(statue.marks, touch) }
  statue
}

// A relic can hand down a mark that's older than those that its statue has already.
fn adding(marks: [Touch], touch: Touch) -> List<Touch> {
  proved require is_outfit(marks)
  claim is_outfit(result)
  claim every worn in result { worn == touch or marks.has(worn) }

  // A mark gives way only to a newer one of its own kind, or to three newer ones.
  claim every offered in marks + [touch] {
    (any worn in result { worn.mark == offered.mark and worn.night >= offered.night })
      or (result.size == 3 and every worn in result { worn.night >= offered.night })
  }

  if marks.any(it => it.mark == touch.mark and it.night >= touch.night) { return marks }
  var worn = marks.list()
  if worn.find_where(it => it.mark == touch.mark) is some(older) { _ = worn.remove(older) }
  worn.insert(worn.find_where(it => it.night > touch.night) else worn.size, touch)
  if worn.size > most_marks { _ = worn.remove(0) }
  worn
}

pub fn Statue.wears(self, mark: Mark) -> Bool { @marks.any(touch => touch.mark == mark) }

// Whether the last of these nights may call on a statue.
spec fn may_call(issues: [Issue], statue: Statue) -> Bool {
  (every touch in statue.marks { touch.mark != issues[issues.size - 1].word.mark })
    and every night in max(issues.size - 6, 0)..issues.size { issues[night].word != statue.word }
}

// The plinth that the last of these nights calls on.
fn chosen(statues: [Frozen<Statue>], issues: [Issue]) -> Int? {
  require issues.size > 0
  claim (result is none) == every statue in statues { not may_call(issues, statue.value) }
  claim if result is some(best) {
    0 <= best < statues.size and may_call(issues, statues[best].value)
  }

  // It has had the fewest calls from this word, then has waited longest, and then is the oldest.
  spec word = Int(issues[issues.size - 1].word)
  claim if result is some(best) {
    every plinth, other in statues {
      if may_call(issues, other.value) {
        (statues[best].calls_from[word], statues[best].waiting_since, best)
          <= (other.calls_from[word], other.waiting_since, plinth)
      }
    }
  }

  caller = issues[issues.size - 1].word
  standing = issues[max(issues.size - nights_standing, 0)..]
  var best: Int? = none
  for plinth, statue in statues {
    if best is some(other) and not statue.value.goes_before(statues[other].value, caller) {
      continue
    }

    if statue.value.wears(caller.mark) or standing.any(issue => issue.word == statue.word) {
      continue
    }

    best = plinth
  }

  best
}

fn Statue.goes_before(self, other: Statue, caller: Word) -> Bool {
  (calls, others_calls) = (@calls_from[Int(caller)], other.calls_from[Int(caller)])
  calls < others_calls or (calls == others_calls and @waiting_since < other.waiting_since)
}

fn Statue.called_on(self, caller: Word, night: Int) -> Statue {
  var calls_from = copy @calls_from
  calls_from[Int(caller)] += 1
  marks = adding(@marks, Touch { night, word: caller, mark: caller.mark })
  Statue { word: @word, marks, waiting_since: night, calls_from }
}
