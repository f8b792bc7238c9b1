import ./annals { Annals }
import ./timetable { photographed }

pub fn history(words: [Word]) -> List<Issue> {
  words.map(word => Issue { word, lit: [], kept: [] })
}

fn marks_after(words: [Word]) -> List<List<Mark>> {
  traces = standing(history(words), photographed(words.size - 1))
  traces.map(trace => trace.touches.map(touch => touch.mark))
}

test "a marvel and its marks wait for the very millisecond that the word is spelled" {
  issues = history([:rain, :moon])
  expect standing(issues, Instant { night: 0, ms: word_is_spelled - 1 }).is_empty()
  expect standing(issues, Instant { night: 1, ms: word_is_spelled - 1 })
    == [Trace { night: 0, word: :rain, touches: [] }]
  expect standing(issues, Instant { night: 1, ms: word_is_spelled }) == [
    Trace { night: 0, word: :rain, touches: [Touch { night: 1, word: :moon, mark: :haloed }] },
    Trace { night: 1, word: :moon, touches: [] },
  ]
}

test "most words mark only last night's trace, and a widespread one marks them all" {
  expect marks_after([:pear, :owl, :lion]) == [[:nested], [:clawed], []]
  expect marks_after([:pear, :owl, :hats]) == [[:nested, :hatted], [:hatted], []]
}

test "an encounter reaches back over other nights, and has its own mark" {
  expect marks_after([:tide, :owl, :moon]) == [[:nested, :swollen], [:haloed], []]
}

test "nothing gets a second hat" {
  expect marks_after([:pear, :hats, :hats]) == [[:hatted], [:hatted], []]
}

fn statues(issues: [Issue], now: Instant) -> List<Word> {
  Annals(issues).promenade(now).statues().map(statue => statue.word)
}

test "a trace is cleared after six nights, and each word gets one statue" {
  issues = history([:moon, :moon, :owl, :tea, :cat, :fog, :net, :pear, :ants])
  expect standing(issues, photographed(5))[0].night == 0
    and statues(issues, photographed(5)).is_empty()
  expect standing(issues, photographed(6))[0].night == 1
    and statues(issues, photographed(6)) == [Word.moon]
  expect statues(issues, photographed(8)) == [Word.moon, :owl]
}
