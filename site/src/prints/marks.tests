// That each mark on a relic can be seen on the night that it's made.
import test_tabs
import ../darkroom {
  Closed, Darkroom, Negative, Spot, changes_between, changes_when, compare_all, least_mark_pixels,
  least_relic_pixels, negative_of, with_soot_reversed, without_new_mark,
}
import ../news/edition { Edition }
import ../picture/skyline { lot_x }
import ../picture/staging { sitters }
import ../rules/annals { Annals }
import ../rules/chronicle { after_nights }
import ../rules/traces { Touch, history }
import ../rules/words { Mark, Word }

with test_tabs, Darkroom = Closed {}

// For each history, lists the pixels that its last night changes by marking one relic.
fn last_marks(histories: [List<Word>], relic: Int = 0) -> List<List<Spot>> {
  cities = histories.map(words => negative_of(history(words)))
  changes_when(cities, city => without_new_mark(city, relic))
}

// Lists the marks that each city's last night makes, and that can't be seen in its photograph.
fn unseen_marks(cities: [Negative]) -> List<Text> {
  var names = List<Text>(), pairs = List<(Negative, Negative)>()
  for city in cities {
    for relic, trace in city.traces {
      if not trace.touches.any(touch => touch.night == city.now.night) { continue }
      names.push("No. {city.now.night + 1}, {trace.word.text}")
      pairs.push((city, without_new_mark(city, relic)))
    }
  }

  expect pairs.size >= cities.size
  var unseen = List<Text>()
  for i, mark in compare_all(pairs) {
    if mark.changes.size < least_mark_pixels { unseen.push("{names[i]}: {mark.changes.size}") }
  }

  unseen
}

test "every word visibly marks last night's relic, wherever that stands" {
  set_time_limit(480s)
  sitter = sitters[each(0..sitters.size)]
  marks = last_marks(Word.all.map(word => [sitter, word].list()))
  expect Word.all.filter(word => marks[Int(word)].size < least_mark_pixels) == []
}

test "every mark of the first city's first 180 nights shows on its own night" {
  set_time_limit(480s)
  first = 30 * each(0..6) + 1
  numbers = List.filled_by(30, i => first + i).filter(number => number > 1)
  issues = after_nights(1, 180).issues
  expect unseen_marks(numbers.map(number => negative_of(issues[..number]))) == []
}

test "every mark of a fortnight under each of the other signs shows on its own night" {
  set_time_limit(240s)
  seed = u32(each(2..=5))
  issues = after_nights(seed, 20).issues
  expect unseen_marks(List.filled_by(14, i => negative_of(issues[..7 + i], seed: seed))) == []
}

test "the moon's nightcap, kelp and umbrella, the oak's nest and the sun's dance all show" {
  set_time_limit(120s)
  (number, tonight, relic, mark, state) = each(
    (80, Word.dream, Word.moon, Mark.asleep, "shrunken, faded, asleep"),
    (81, :tide, :moon, :weedy, "shrunken, faded, asleep, hung with kelp"),
    (82, :rain, :moon, :sheltered, "shrunken, faded, asleep, hung with kelp, under an umbrella"),
    (150, :owl, :trees, :nested, "netted, in a nest"),
    (29, :piano, :noon, :dancing, "overgrown, asleep, askew, dancing"),
  )
  city = negative_of(after_nights(1, number).issues)
  at = city.traces.find_where(trace => trace.word == relic) else panic("the relic is standing")
  expect city.traces[at].touches.last() == Touch { night: number - 1, word: tonight, mark }
  expect Edition(Annals(city.issues), city.now).listings.reversed()[at].state == state

  // It's on the relic, and there's enough of the relic to tell it by.
  seen = compare_all([(city, without_new_mark(city, at)), (city, with_soot_reversed(city, at))])
  x = lot_x(city.traces[at].night)
  expect seen[0].changes.count(spot => (spot.x - x).abs() < 120.0) >= least_mark_pixels
  expect seen[1].changes.size >= least_relic_pixels
}

test "an umbrella, a hat, a nightcap, a tune and balloons all go over a relic's head" {
  set_time_limit(240s)

  // The door's top is at about 180, or 130 once the balloons have lifted it.
  heights = [(Word.rain, 170.0), (:hats, 170.0), (:dream, 170.0), (:piano, 170.0), (:hand, 100.0)]
  marks = last_marks(heights.map(((word, _)) => [Word.door, word].list()))
  for i, (_, height) in heights {
    expect marks[i].count(spot => spot.y < height and (spot.x - lot_x(0)).abs() < 80.0) >= 10
  }
}

test "a relic that's upside down wears its hat where it can be seen" {
  set_time_limit(120s)
  for hat in last_marks(sitters.map(sitter => [sitter, :giant, :hats].list())) {
    expect hat.size >= least_mark_pixels
  }
}

test "every mark shows on a relic that's shrunken, faded, flooded and in scaffolding" {
  set_time_limit(480s)

  // The last three have the least to put a mark on.
  worn = sitters + [Word.kites, :fog, :gale]
  sitter = worn[each(0..worn.size)]
  histories = Word.all
    .map(word => [sitter, :drain, :fog, :door, :tide, word].list())
    .filter(words => {
      city = negative_of(history(words))
      city != without_new_mark(city, 0)
    })

  marks = last_marks(histories)
  expect histories.size >= 9
  for i, words in histories {
    expect (words[5], marks[i].size >= least_mark_pixels) == (words[5], true)
  }
}

test "every word's mark shows on the sun and the moon, between towers that are twinned" {
  set_time_limit(480s)
  sitter = each(Word.noon, :moon)
  marks = last_marks(Word.all.map(word => [Word.door, :twin, sitter, word].list()), relic: 2)
  expect Word.all.filter(word => marks[Int(word)].size < least_mark_pixels) == []
}

test "the sun's nest and the moon's show in full, between towers that are twinned" {
  set_time_limit(120s)
  (seed, first) = each((u32(1), Word.rain), (u32(4), Word.gold))
  city = negative_of(history([first, :twin, each(Word.noon, :moon), :owl]), seed: seed)
  nest = changes_between(city, without_new_mark(city, 2))
  expect nest.size >= least_mark_pixels

  // A sliver of its middle wouldn't look like a nest, so both of its ends show too.
  expect nest.count(spot => spot.x < lot_x(2) - 100.0) >= least_mark_pixels
  expect nest.count(spot => spot.x > lot_x(2) + 100.0) >= least_mark_pixels
}

test "in five crowds, every widespread word's mark but a hat shows" {
  set_time_limit(480s)
  crowd: List<Word> = each(
    // An older relic stands in front of another's head.
    [Word.gold, :trees, :melt, :ants, :drain, :trees].list(),
    [Word.grow, :grow, :rain, :trees, :noon, :trees, :train].list(),

    // A small relic on a roof is next door to a big one in the harbor.
    [Word.ants, :melt, :drain, :eels, :grow].list(),
    [Word.melt, :melt, :ants, :eels, :grow].list(),
    [Word.twin, :drain, :moon, :melt, :tide].list(),
  )
  words = Word.all.filter(word => word.is_widespread and word != :hats)
  expect unseen_marks(words.map(word => negative_of(history(crowd + [word])))) == []
}

test "the marks that surveys of steered cities found hidden all show" {
  set_time_limit(240s)
  found: List<(u32, List<Word>)> = [
    // An umbrella and two nightcaps were behind older relics.
    (1, [:gold, :trees, :melt, :ants, :drain, :trees, :rain]),
    (3, [:grow, :grow, :rain, :trees, :noon, :trees, :train, :dream]),
    (3, [:trees, :moon, :trees, :gold, :trees, :trees, :train, :wool, :cat, :rain, :dream]),

    // A tune was lost in the harbor, and one umbrella was under another.
    (1, [:net, :trees, :mail, :gale, :trees, :pear, :drain, :grow, :drain, :drain, :piano]),
    (4, [:train, :grow, :lion, :owl, :rain]),

    // Flowers were too small on a shrunken cloud, and so was fog on a candle by the steamer.
    (6, [:rain, :melt, :gale, :drain, :bloom]),
    (4, [:melt, :melt, :tide, :melt, :fog]),
  ]
  expect unseen_marks(found.map(((seed, words)) => negative_of(history(words), seed: seed))) == []
}
