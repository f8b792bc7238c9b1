// The file that the paper keeps on each word.
import ./annals { Annals, agree_before }
import ./chronicle { Issue }
import ./statues { Statue }
import ./timetable { Instant, photographed }
import ./traces { Touch, ignores_later_nights, leaves, new_mark, nights_standing, was_left }
import ./words { Mark, Word }

// What one night's word, `by`, did to the file's: it marked its relic or its statue, or it was that
// word itself.
pub data Line { key night: Int, by: Word, on_relic: Mark?, on_statue: Mark? }

// Its lines are newest first.
pub data File { word: Word, statue: Frozen<Statue>?, lines: List<Line> }

// A word has no file until it has been spelled.
pub fn file_on(word: Word, annals: Annals, now: Instant) -> File? {
  require now.night < annals.issues.size
  claim (result is none) == lines_up_to(now.nights_spelled(), word, annals).is_empty()
  claim if result is some(file) {
    file.lines == lines_up_to(now.nights_spelled(), word, annals)
      and file.statue == annals.promenade(now).statues().first_where(statue => statue.word == word)
  }

  lines = lines_up_to(now.nights_spelled(), word, annals)
  if lines.is_empty() { return none }
  statue = annals.promenade(now).statues().first_where(statue => statue.word == word)
  File { word, statue, lines }
}

// Lists the line of each of the first `nights` that has one.
fn lines_up_to(nights: Int, word: Word, annals: Annals) -> List<Line> {
  require 0 <= nights <= annals.issues.size
  claim every line in result {
    0 <= line.night < nights and line_on(word, annals, line.night) == line
  }

  claim every night in 0..nights {
    if line_on(word, annals, night) is some(line) { result.has(line) }
  }

  claim every at in 1..result.size { result[at].night < result[at - 1].night }

  var lines = List<Line>()
  for night in reverse 0..nights {
    invariant every line in lines { line.night >= night }

    if line_on(word, annals, night) is some(line) { lines.push(line) }
  }

  lines
}

fn line_on(word: Word, annals: Annals, night: Int) -> Line? {
  require 0 <= night < annals.issues.size

  by = annals.issues[night].word
  on_relic = mark_on_relic(word, annals.issues, night)
  on_statue = if annals.nights[night].call?.statue.word == word { some(by.mark) } else { none }
  if by != word and on_relic is none and on_statue is none { return none }
  Line { night, by, on_relic, on_statue }
}

// A word can have several relics standing, but a night has just one mark for them all.
fn mark_on_relic(word: Word, issues: [Issue], night: Int) -> Mark? {
  require 0 <= night < issues.size
  claim every mark: Mark {
    (result == mark) == any origin in max(night - 5, 0)..night {
      issues[origin].word == word and leaves(issues, origin, night, mark)
    }
  }

  for origin in max(night + 1 - nights_standing, 0)..night {
    if issues[origin].word == word and new_mark(issues, origin, night) is some(mark) { return mark }
  }

  none
}

// A line says just what its own issue shows: the word, and the marks that are new that night.
pub proof fn tells_what_happened(word: Word, annals: Annals, night: Int, mark: Mark) {
  require 0 <= night < annals.issues.size

  spec line = line_on(word, annals, night)
  spec by = annals.issues[night].word
  claim if line is some(it) { it.night == night and it.by == by } else { by != word }
  claim (line?.on_relic == mark)
    == any trace in traces.standing(annals.issues, photographed(night)) {
      trace.word == word and trace.touches.has(Touch { night, word: by, mark })
    }

  claim (line?.on_statue == mark)
    == (annals.promenade(photographed(night)).call?.statue.word == word and mark == by.mark)

  spec relics = traces.standing(annals.issues, photographed(night))
  spec oldest = max(night - 5, 0)
  prove every origin in oldest..night {
    relics[origin - oldest].night == origin
      and relics[origin - oldest].word == annals.issues[origin].word
  }
}

// Whether a word's file has a line for this mark, among those of the first `nights`.
spec fn is_on_file(word: Word, touch: Touch, annals: Annals, nights: Int) -> Bool {
  0 <= touch.night < nights
    and line_on(word, annals, touch.night) is some(line)
    and line.by == touch.word
    and (line.on_relic == touch.mark or line.on_statue == touch.mark)
}

pub proof fn accounts_for_every_mark(annals: Annals, now: Instant) {
  require now.night < annals.issues.size
  claim every statue in annals.promenade(now).statues() {
    every touch in statue.marks { is_on_file(statue.word, touch, annals, now.nights_spelled()) }
  }

  accounts_for_night(annals, now.night)
}

proof fn accounts_for_night(annals: Annals, night: Int) {
  require 0 <= night < annals.issues.size
  claim every statue in annals.nights[night].at_dusk {
    every touch in statue.marks { is_on_file(statue.word, touch, annals, night) }
  }

  claim if annals.nights[night].call is some(call) {
    every touch in call.statue.marks { is_on_file(call.statue.word, touch, annals, night + 1) }
  }

  if night > 0 { accounts_for_night(annals, night - 1) }
  prove every touch: Touch {
    if was_left(annals.issues[..night], night - 6, touch) {
      is_on_file(annals.issues[night - 6].word, touch, annals, night)
    }
  } by {
    accounts_for_relic(annals, night, touch)
  }
}

proof fn accounts_for_relic(annals: Annals, night: Int, touch: Touch) {
  require 0 <= night < annals.issues.size and was_left(annals.issues[..night], night - 6, touch)
  claim is_on_file(annals.issues[night - 6].word, touch, annals, night)

  ignores_later_nights(annals.issues[..night], annals.issues, touch.night)
}

// A night's line depends on no later night, so those can only add lines of their own.
pub proof fn keeps_its_lines(word: Word, one: Annals, other: Annals, night: Int) {
  require 0 <= night < one.issues.size and night < other.issues.size
  require one.issues[..=night] == other.issues[..=night]
  claim line_on(word, one, night) == line_on(word, other, night)

  agree_before(one, other, night + 1)
  ignores_later_nights(one.issues, other.issues, night)
  prove every earlier in 0..=night { one.issues[earlier].word == other.issues[earlier].word }
  prove mark_on_relic(word, one.issues, night) == mark_on_relic(word, other.issues, night)
}
