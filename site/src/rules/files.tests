import ./annals { drawn_from }
import ./chronicle { after_nights }
import ./timetable { photographed, word_is_spelled }
import ./traces { history, standing }

fn lines_on(word: Word, annals: Annals, now: Instant) -> List<Line> {
  file_on(word, annals, now)?.lines else []
}

fn numbers(lines: [Line]) -> List<Int> { lines.map(line => line.night + 1) }

test "MOON's file in the first city" {
  annals = Annals(after_nights(1, 43).issues)
  at_dusk = lines_on(:moon, annals, Instant { night: 42, ms: word_is_spelled - 1 })
  expect numbers(at_dusk) == [30, 19, 13, 10, 7, 6, 3, 2]
  expect at_dusk.map(line => line.by)
    == [Word.giant, :ants, :bloom, :broom, :twin, :net, :tide, :moon]
  expect at_dusk.filter_map(line => line.on_statue) == [Mark.upended, :nibbled, :flowering, :askew]
  expect at_dusk.filter_map(line => line.on_relic) == [Mark.doubled, :netted, :weedy]

  expect numbers(lines_on(:moon, annals, Instant { night: 42, ms: word_is_spelled }))[..2]
    == [43, 30]
  expect numbers(lines_on(:moon, annals, photographed(9))) == [10, 7, 6, 3, 2]
  expect numbers(lines_on(:moon, annals, photographed(2))) == [3, 2]
  expect file_on(:moon, annals, photographed(2))?.statue is none
  expect file_on(:moon, annals, photographed(7))?.statue?.word == Word.moon
}

test "a word has no file until the millisecond that it's spelled" {
  annals = Annals(history([:rain, :moon]))
  expect file_on(:moon, annals, Instant { night: 1, ms: word_is_spelled - 1 }) is none
  expect file_on(:moon, annals, Instant { night: 1, ms: word_is_spelled }) is not none
}

test "a night that both spells a word and marks its relic has one line" {
  lines = lines_on(:rain, Annals(history(List.filled(8, Word.rain))), photographed(7))
  expect numbers(lines) == [8, 7, 6, 5, 4, 3, 2, 1]
  expect lines.count(line => line.on_relic == Mark.sheltered) == 7
}

// The slow model opens each issue, as it was printed, and notes what's there.
fn model(word: Word, words: [Word]) -> List<Line> {
  var lines = List<Line>()
  for night, by in words {
    issues = history(words[..=night])
    on_relic = standing(issues, photographed(night))
      .filter(trace => trace.word == word)
      .flat_map(trace => trace.touches)
      .first_where(touch => touch.night == night)?.mark
    on_statue = Annals(issues)
      .promenade(photographed(night))
      .statues()
      .filter(statue => statue.word == word)
      .flat_map(statue => statue.marks)
      .first_where(touch => touch.night == night)?.mark
    if by == word or on_relic is not none or on_statue is not none {
      lines.insert(0, Line { night, by, on_relic, on_statue })
    }
  }

  lines
}

test "each night's file is the slow model's, and accounts for what the statue wears" (
  few: [Word; 8],
  picks: [u8; 40],
) {
  words = drawn_from(few, picks)
  (annals, whole) = (Annals(history(words)), model(few[0], words))
  for night in 0..words.size {
    lines = lines_on(few[0], annals, photographed(night))
    expect lines == whole.filter(line => line.night <= night)
    statue = file_on(few[0], annals, photographed(night))?.statue else continue
    for touch in statue.marks {
      line = lines.first_where(it => it.night == touch.night) else panic("a mark has no line")
      expect line.by == touch.word and (line.on_relic else line.on_statue) == touch.mark
    }
  }
}
