import random
import ../rules/chronicle { Chronicle, Issue, after_nights }

// Places in GRAND METROPOLITAN HOTEL AND WINTER BALLROOMS.
pub const m_of_metropolitan = 6
pub const l_of_metropolitan = 13

// A tube that's dimmer than this counts as dark.
const nearly_dark = 0.4

fn burning(sign: Sign, issue: Issue, now: Instant) -> Text {
  lit = tubes(sign).filter(tube => brightness(issue.lit, now, 0, tube.place) > 0.0)
  lit
    .sorted_by(tube => (tube.y.to_int_clamped(), tube.x.to_int_clamped()))
    .map(tube => "{Char(tube.letter)}")
    .join("")
}

test "the whole sign is lit at dusk, and then only the word, in reading order" {
  chronicle = after_nights(u32(each(1..=5)), 40)
  sign = chronicle.sign
  for night, issue in chronicle.issues {
    expect burning(sign, issue, Instant { night, ms: 0 }) == sign.text.words().list().join("")
    for ms in [word_is_spelled, morning_begins] {
      expect burning(sign, issue, Instant { night, ms }) == issue.word.text
    }
  }
}

// How a tube looked in one frame, at `watched_ms` by the reader's own clock.
pub data Glimpse { watched_ms: Int, is_dark: Bool }

fn times_gone_dark(glimpses: [Glimpse]) -> List<Int> {
  var times = List<Int>()
  for i in 1..glimpses.size {
    if glimpses[i].is_dark and not glimpses[i - 1].is_dark { times.push(glimpses[i].watched_ms) }
  }

  times
}

// The most times that a tube goes dark in any one second.
pub fn flashes_a_second(glimpses: [Glimpse]) -> Int {
  times = times_gone_dark(glimpses)
  times.map(first => times.count(time => first <= time <= first + 1000)).max() else 0
}

// Watches one tube from dusk until the word is spelled, at 16 ms a frame.
fn watch_dusk(issue: Issue, night: Int, place: Int, speed: Int) -> List<Glimpse> {
  List.filled_by(word_is_spelled / (16 * speed) + 2, frame => {
    now = Instant { night, ms: 16 * frame * speed }
    watched_ms = night * night_length / speed + 16 * frame
    Glimpse { watched_ms, is_dark: brightness(issue.lit, now, watched_ms, place) < nearly_dark }
  })
}

test "a letter goes dark at most three times a second: steady, with Hurry, and with Next night" {
  (number, place, speed) =
    each((55, l_of_metropolitan, 1), (24, m_of_metropolitan, 4), (1, l_of_metropolitan, 16))
  issue = after_nights(1, number).issues[number - 1]
  expect 1 <= flashes_a_second(watch_dusk(issue, number - 1, place, speed)) <= 3
}

// Watches every tube for three nights. Now and then, the reader changes the pace or pauses, and the
// display changes its rate.
fn watch_restlessly(city: Chronicle, edit rng: random.Rng) -> List<List<Glimpse>> {
  all = tubes(city.sign)
  var glimpses = List.filled(all.size, List<Glimpse>())
  var now = Instant { night: city.issues.size - 3, ms: 0 }, watched_ms = rng.below(100_000)
  var speed = 1, frame_ms = 16
  patience = [2, 10, 200][rng.below(3)]
  loop {
    for i, tube in all {
      light = brightness(city.issues[now.night].lit, now, watched_ms, tube.place)
      glimpses[i].push(Glimpse { watched_ms, is_dark: light < nearly_dark })
    }

    if rng.below(patience) == 0 { speed = [0, 1, 4, 16][rng.below(4)] }
    if rng.below(patience) == 0 { frame_ms = [4, 8, 16, 33, 100, 250][rng.below(6)] }
    watched_ms += frame_ms
    later = now.ms + frame_ms * speed
    if later < night_length {
      now = Instant { ..now, ms: later }
    } else if now.night < city.tonight() {
      now = Instant { night: now.night + 1, ms: 0 }
    } else {
      return glimpses
    }
  }
}

test "no letter flashes too fast, whatever the pace and the frame rate" (seed: u32, nights: u8) {
  set_time_limit(120s)
  var rng = random.new(seed)
  for tube in watch_restlessly(after_nights(seed, 3 + Int(nights) % 16), edit rng) {
    expect flashes_a_second(tube) <= 3
  }
}

test "at a steady pace, most of the dying letters go out and come back, every night" {
  set_time_limit(120s)
  city = after_nights(1, 100)
  for night, issue in city.issues {
    dying = tubes(city.sign).filter(tube => not issue.lit.has(tube.place))
    watched = dying.map(tube => watch_dusk(issue, night, tube.place, 1))
    expect watched.count(tube => times_gone_dark(tube).size > 1) > dying.size / 2
    expect watched.all(tube => flashes_a_second(tube) <= 3)
  }
}
