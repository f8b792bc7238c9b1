// The file that the paper keeps on each word.
import ./annals { Annals }
import ./chronicle { Issue }
import ./statues { Statue }
import ./timetable { Instant }
import ./traces { new_mark, nights_standing }
import ./words { Mark, Word }

// What one night's word, `by`, did to the file's: it marked its relic or its statue, or it was that
// word itself.
pub data Line { key night: Int, by: Word, on_relic: Mark?, on_statue: Mark? }

// Its lines are newest first.
pub data File { word: Word, statue: Frozen<Statue>?, lines: List<Line> }

// A word has no file until it has been spelled.
pub fn file_on(word: Word, annals: Annals, now: Instant) -> File? {
  require now.night < annals.issues.size

  var lines = List<Line>()
  for night in reverse 0..now.nights_spelled() {
    if line_on(word, annals, night) is some(line) { lines.push(line) }
  }

  if lines.is_empty() { return none }
  statue = annals.promenade(now).statues().first_where(statue => statue.word == word)
  File { word, statue, lines }
}

fn line_on(word: Word, annals: Annals, night: Int) -> Line? {
  require 0 <= night < annals.issues.size

  by = annals.issues[night].word
  on_relic = mark_on_relic(word, annals.issues, night)
  on_statue = if annals.nights[night].call?.statue.word == word { some(by.mark) } else { none }
  if by != word and on_relic is none and on_statue is none { return none }
  Line { night, by, on_relic, on_statue }
}

// A word can have several relics standing, but a night has just one mark for them all.
fn mark_on_relic(word: Word, issues: [Issue], night: Int) -> Mark? {
  require 0 <= night < issues.size

  for origin in max(night + 1 - nights_standing, 0)..night {
    if issues[origin].word == word and new_mark(issues, origin, night) is some(mark) { return mark }
  }

  none
}
