import ../rules/chronicle { Issue, after_nights }

// Places in GRAND METROPOLITAN HOTEL AND WINTER BALLROOMS.
pub const m_of_metropolitan = 6
pub const l_of_metropolitan = 13

// A tube that's dimmer than this counts as dark.
const nearly_dark = 0.4

fn burning(sign: Sign, issue: Issue, now: Instant) -> Text {
  lit = tubes(sign).filter(tube => brightness(issue.lit, now, tube.place) > 0.0)
  lit
    .sorted_by(tube => (tube.y.to_int_clamped(), tube.x.to_int_clamped()))
    .map(tube => "{Char(tube.letter)}")
    .join("")
}

test "the whole sign is lit at dusk, and then only the word, in reading order" {
  chronicle = after_nights(u32(each(1..=5)), 40)
  sign = chronicle.sign
  for night, issue in chronicle.issues {
    expect burning(sign, issue, Instant { night, ms: 0 }) == sign.text.words().list().join("")
    for ms in [word_is_spelled, morning_begins] {
      expect burning(sign, issue, Instant { night, ms }) == issue.word.text
    }
  }
}

// How a tube looked in one frame, at `watched_ms` by the reader's own clock.
pub data Glimpse { watched_ms: Int, is_dark: Bool }

fn times_gone_dark(glimpses: [Glimpse]) -> List<Int> {
  var times = List<Int>()
  for i in 1..glimpses.size {
    if glimpses[i].is_dark and not glimpses[i - 1].is_dark { times.push(glimpses[i].watched_ms) }
  }

  times
}

// The most times that a tube goes dark in any one second.
pub fn flashes_a_second(glimpses: [Glimpse]) -> Int {
  times = times_gone_dark(glimpses)
  times.map(first => times.count(time => first <= time <= first + 1000)).max() else 0
}

// Watches one tube from dusk until the word is spelled, at 16 ms a frame.
fn watch_dusk(issue: Issue, night: Int, place: Int, speed: Int) -> List<Glimpse> {
  List.filled_by(word_is_spelled / (16 * speed) + 2, frame => {
    now = Instant { night, ms: 16 * frame * speed }
    Glimpse { watched_ms: 16 * frame, is_dark: brightness(issue.lit, now, place) < nearly_dark }
  })
}

test "a letter goes dark at most three times a second: steady, with Hurry, and with Next night" {
  (number, place, speed) =
    each((55, l_of_metropolitan, 1), (24, m_of_metropolitan, 4), (1, l_of_metropolitan, 16))
  issue = after_nights(1, number).issues[number - 1]
  expect 1 <= flashes_a_second(watch_dusk(issue, number - 1, place, speed)) <= 3
}
