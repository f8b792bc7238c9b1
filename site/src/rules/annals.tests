import ./chronicle { after_nights, left_alone }
import ./encounters { encounter }
import ./timetable { photographed, word_is_spelled }
import ./traces { Touch, history, standing }
import ./words { Mark }

// A statue's word, and its marks.
type Likeness = (Word, List<Mark>)

fn Promenade.likenesses(self) -> List<Likeness> {
  @statues().map(statue => (statue.word, statue.marks.map(touch => touch.mark)))
}

fn Promenade.called(self) -> Likeness? { @likenesses()[try @call?.plinth] }

fn Promenade.marks_of(self, word: Word) -> List<Mark>? {
  @likenesses().first_where(((statue, _)) => statue == word)?.1
}

fn Annals.number(self, number: Int) -> Promenade { @promenade(photographed(number - 1)) }

fn first_city(nights: Int) -> Annals { Annals(after_nights(1, nights).issues) }

fn likeness(word: Word, marks: List<Mark>) -> Likeness { (word, marks) }

test "the first city's first calls" {
  annals = first_city(10)
  for number in 1..=6 { expect annals.number(number) == Promenade {} }
  dusk = annals.promenade(Instant { night: 6, ms: word_is_spelled - 1 })
  expect dusk.call is none and dusk.likenesses() == [likeness(:rain, [:haloed])]
  expect annals.number(7).called() == likeness(:rain, [:haloed, :doubled])
  expect annals.number(8).marks_of(:moon) == [Mark.weedy, :netted, :doubled]
  expect annals.number(8).called() == likeness(:rain, [:haloed, :doubled, :frozen])

  // Both have waited since No. 8, so the older goes first.
  expect annals.number(9).called() == likeness(:rain, [:doubled, :frozen, :clawed])
  expect annals.number(10).called() == likeness(:moon, [:netted, :doubled, :askew])
}

test "a word passes over a statue that it has called on before, however long that has waited" {
  annals = first_city(110)
  expect annals.issues[41].word == :rain and annals.number(42).called()?.0 == Word.train
  expect annals.number(110).at_dusk.min_by(statue => statue.waiting_since)?.word == Word.train
  expect annals.number(110).called() == likeness(:owl, [:asleep, :melted, :sheltered])
}

test "a statue gets no call while its word has a relic, and then takes that relic's marks" {
  annals = first_city(49)
  for number in 43..=48 {
    expect annals.number(number).marks_of(:moon) == [Mark.flowering, :nibbled, :upended]
  }

  expect annals.number(49).marks_of(:moon) == [Mark.netted, :dancing, :hatted]
}

test "there's no call if the only statue has the mark already, or has a relic standing" {
  noon = Annals(history([:rain, :moon, :tide, :giant, :train, :net, :noon])).number(7)
  expect noon.call is none and noon.likenesses() == [likeness(:rain, [:haloed])]
  rains = Annals(history(List.filled(8, Word.rain)))
  for number in 1..=8 { expect rains.number(number).call is none }
  expect rains.number(8).likenesses() == [likeness(:rain, [:sheltered])]
}

test "a call gives the word's usual mark, even where a relic would have had an encounter" {
  promenade = Annals(history([:tide, :door, :door, :door, :door, :door, :moon])).number(7)
  expect encounter(:moon, :tide)?.mark == Mark.swollen
  expect promenade.called() == likeness(:tide, [:tenanted, :haloed])
}

test "marks go by the night that they were made, and not the night that they were handed down" {
  // BROOM knocks the second pear askew before the hats come, and GALE knocks the first after them.
  annals = Annals(history([:pear, :pear, :broom, :hats, :gale, :door, :door, :pear]))
  expect annals.number(7).marks_of(:pear) == [Mark.swollen, :hatted, :askew]
  expect annals.number(8).marks_of(:pear) == [Mark.swollen, :hatted, :askew]
}

// The slow model forgets nothing. It has every mark that was ever given to a word's statue, and
// every call, and looks through them all for each answer.
data Gift { statue: Word, touch: Touch, is_call: Bool }

fn model_marks(gifts: [Gift], word: Word) -> List<Mark> {
  touches = gifts.filter(gift => gift.statue == word).map(gift => gift.touch)
  newest_first = touches.sorted_by(touch => -touch.night).map(touch => touch.mark)
  different = Set.of(newest_first).keys()
  different[..min(different.size, 3)].reversed()
}

// Lists each night's statues, and the one that was called on.
fn model(words: [Word]) -> List<(List<Likeness>, Word?)> {
  issues = history(words)
  var gifts = List<Gift>(), nights = List<(List<Likeness>, Word?)>()
  for night, word in words {
    if night >= 6 {
      relic = standing(issues, photographed(night - 1))[0]
      gifts.append(relic.touches.map(touch => Gift { statue: relic.word, touch, is_call: false }))
    }

    statues = Set.of(words[..max(night - 5, 0)]).keys()
    relics = standing(issues, photographed(night)).map(trace => trace.word)
    called = statues
      .filter(statue => not model_marks(gifts, statue).has(word.mark) and not relics.has(statue))
      .min_by(statue => {
        calls = gifts.filter(gift => gift.is_call and gift.statue == statue)
        first_night = (words.find(statue) else panic("its word was spelled")) + 6
        waiting_since = calls.last()?.touch.night else first_night
        (calls.count(call => call.touch.word == word), waiting_since, first_night)
      })

    if called is some(statue) {
      gifts.push(Gift { statue, touch: Touch { night, word, mark: word.mark }, is_call: true })
    }

    nights.push((statues.map(statue => (statue, model_marks(gifts, statue))), called))
  }

  nights
}

fn agrees_with_the_model(words: [Word]) {
  annals = Annals(history(words))
  for night, expected in model(words) {
    promenade = annals.promenade(photographed(night))
    expect (promenade.likenesses(), promenade.called()?.0) == expected
  }
}

test "each sign's first 200 nights agree with the slow model" {
  set_time_limit(120s)
  agrees_with_the_model(left_alone(u32(each(1..=5)), 200))
}

// Kept letters can bring a few words back again and again, so that their relics overlap.
pub fn drawn_from(few: [Word; 8], picks: [u8; 40]) -> List<Word> {
  picks.map(pick => few[Int(pick) % few.size])
}

test "histories of just a few words agree with the slow model" (few: [Word; 8], picks: [u8; 40]) {
  agrees_with_the_model(drawn_from(few, picks))
}

test "annals that have followed another history are the same as new ones" (
  shared: List<Word>,
  one: List<Word>,
  other: List<Word>,
) {
  var annals = Annals(history(shared + one))
  annals.follow(history(shared + other))
  expect annals == Annals(history(shared + other))
  annals.follow(history(shared + other + one))
  expect annals == Annals(history(shared + other + one))
}
