// That the relics are in sight, whole and steady.
import test_tabs
import ../darkroom {
  Closed, Darkroom, Negative, changes_between, changes_when, compare_all, least_mark_pixels,
  least_relic_pixels, negative_of, with_soot_reversed,
}
import ../news/edition { Edition }
import ../picture/motion { frame_width }
import ../picture/poses
import ../picture/scene { scene_after }
import ../picture/skyline { lot_x }
import ../picture/staging { sitters, staging }
import ../rules/annals { Annals }
import ../rules/chronicle { after_nights }
import ../rules/timetable {
  marks_are_made, marks_begin, marvel_begins, morning_begins, word_is_spelled,
}
import ../rules/traces { Trace, history }
import ../rules/words { Word }

with test_tabs, Darkroom = Closed {}

fn hidden_relics(cities: [Negative]) -> List<Text> {
  unmarked = cities.map(city => Negative {
    ..city,
    traces: city.traces.map(trace => Trace { ..trace, touches: [] }),
  })

  bodies = changes_when(unmarked, city => {
    var sooty = copy city
    for relic in 0..city.traces.size { sooty = with_soot_reversed(sooty, relic) }
    sooty
  })

  var hidden = List<Text>()
  for i, city in cities {
    for trace in city.traces {
      seen = bodies[i].count(spot => (spot.x - lot_x(trace.night)).abs() < 60.0)
      if seen < least_relic_pixels {
        hidden.push("{trace.word.text} after {city.now.night - trace.night} nights")
      }
    }
  }

  hidden
}

// Lists the cities whose newest relic reaches a side of the frame. Its reflection may.
fn cut_off(cities: [Negative]) -> List<Word> {
  var words = List<Word>()
  for i, body in changes_when(cities, city => with_soot_reversed(city, city.traces.size - 1)) {
    expect body.size >= least_relic_pixels
    word = cities[i].issues[cities[i].now.night].word
    waterline = if staging(word).perch == :harbor { 650.0 } else { 580.0 }
    if body.any(spot => spot.y < waterline and not (4.0 <= spot.x < frame_width - 4.0)) {
      words.push(word)
    }
  }

  words
}

// Counts the pixels that change in the millisecond after each of these hours of the last night.
fn leaps(words: [Word], hours: [Int]) -> List<Int> {
  issues = history(words)
  compare_all(hours.map(ms => (negative_of(issues, ms: ms), negative_of(issues, ms: ms + 1))))
    .map(it => it.changes.size)
}

test "every word's relic is in sight on each of its six nights, among five others" {
  set_time_limit(240s)
  issues = history(Word.all.list() + Word.all[..5])
  expect hidden_relics(List.filled_by(Word.all.size, first => negative_of(issues[..first + 6])))
    == []
}

test "on six other cities' skylines, a moon of any age is in sight on every lot" {
  set_time_limit(240s)
  seeds: List<u32> = [2, 3, 4, 5, 1933, 4_000_000_000]
  cities = List.filled_by(
    seeds.size,
    i => negative_of(history(List.filled(6 + i, Word.moon)), seed: seeds[i]),
  )
  expect hidden_relics(cities) == []
}

test "in No. 7 of the fourth city, the moon is in sight at the right" {
  set_time_limit(120s)
  city = negative_of(after_nights(4, 7).issues, seed: 4)
  moon = city.traces.find_where(trace => trace.word == :moon) else panic("the moon is standing")
  expect city.issues[6].word == :tide
  expect Edition(Annals(city.issues), city.now).listings
    .any(it => it.name == "The moon" and it.state == "nibbled, doubled, hung with kelp")

  body = changes_between(city, with_soot_reversed(city, moon))
  expect body.count(spot => spot.x > 950.0) >= 4 * least_relic_pixels
}

test "the relics that tonight marks leave most of its marvel in sight" {
  set_time_limit(240s)

  // In each of these, a big relic is prominent next door to the marvel.
  (seed, number) = each((u32(1), 44), (u32(2), 115), (u32(3), 7), (u32(4), 42))
  crowd = negative_of(after_nights(seed, number).issues, seed: seed)
  alone = Negative { ..crowd, traces: crowd.traces[5..] }
  marvel = changes_when([crowd, alone], city => with_soot_reversed(city, city.traces.size - 1))
  expect 3 * marvel[0].size > 2 * marvel[1].size
}

test "a moon that's being marked is still behind the towers on either side, at every age" {
  set_time_limit(120s)
  words = [Word.moon] + List.filled(each(0..5), Word.door) + [Word.hats]
  city = negative_of(history(words))
  open_sky = Negative { ..city, traces: city.traces[..1] }
  moon = poses.pose(scene_after(words), city.traces[0])
  radius = 100.0 * moon.size

  // Its middle is in sight, but a little lower down, both of its rims are hidden.
  spots = changes_between(open_sky, with_soot_reversed(open_sky, 0))
    .filter(spot => (spot.y - (moon.y - radius + 25.0)).abs() < 10.0)
  expect spots.size > 50 and spots.all(spot => (spot.x - moon.x).abs() < 0.87 * radius)
}

test "in the second city, the steamer of No. 28 and the ant of No. 40 are whole" {
  set_time_limit(120s)
  issues = after_nights(2, 40).issues
  expect issues[27].word == :tide and issues[39].word == :ants
  expect cut_off([negative_of(issues[..28], seed: 2), negative_of(issues, seed: 2)]) == []
}

test "every word's relic is whole on both of the outer lots" {
  set_time_limit(480s)

  // Most relics sway to one side and then the other at about these seconds.
  (night, seconds) = each((3, 0.8), (4, 2.5))
  cities = Word.all.map(word => negative_of(history(List.filled(night, Word.door) + [word])))
  expect cut_off(cities.map(city => Negative { ..city, seconds })) == []
}

test "the moon doesn't jump out from behind the towers on its last morning" {
  set_time_limit(120s)
  expect leaps([:moon, :door, :door, :door, :door, :door], [morning_begins]) == [0]
}

test "nothing jumps as a relic's last night turns from one part to the next, marked or not" {
  set_time_limit(240s)
  words: List<Word> = [
    sitters[each(0..sitters.size)],
    :door,
    :door,
    :door,
    :tide,
    each(Word.door, :hats),
  ]
  hours = [word_is_spelled - 1, marvel_begins, marks_begin, marks_are_made, morning_begins]

  // A scaffold that's going up can tip one row of dots, but nothing as big as a mark may change.
  expect leaps(words, hours).filter(pixels => pixels >= least_mark_pixels) == []
}
