// What a word does to the city as a whole: its weather, its damage, the water and the lamps.
import test_tabs
import ../darkroom {
  Closed, Darkroom, Negative, Spot, changes_between, compare_all, least_mark_pixels, negative_of,
  print_all, without_new_mark,
}
import ../picture/aftermath { flood_after }
import ../picture/motion { quay_y }
import ../picture/skyline { lot_x }
import ../rules/chronicle { left_alone }
import ../rules/timetable { word_is_spelled }
import ../rules/traces { history }
import ../rules/words { Word }

with test_tabs, Darkroom = Closed {}

// The city that a word leaves, once the next night is dark and before that has done anything.
fn night_after(word: Word) -> Negative {
  negative_of(history([word, :door]), ms: word_is_spelled - 1)
}

// Whether there's a difference to be seen well clear of the first night's relic.
fn reaches_elsewhere(changes: [Spot]) -> Bool {
  changes.count(spot => (spot.x - lot_x(0)).abs() > 230.0) >= least_mark_pixels
}

// Counts the lit windows among 18 low in the middle of the hotel, which no marvel bends.
fn lamps_on(words: [Word]) -> Int {
  print = print_all([Negative { ..negative_of(history(words)), width: 600 }])[0]
  var lit = 0
  for y in [402.0, 422.0, 448.0, 468.0, 488.0, 508.0] {
    for x in [578.0, 594.0, 608.0] {
      pane = List.filled_by(9, i => Spot { x: x + F64(2 * (i % 3)), y: y + F64(2 * (i / 3)) })
      if print.color_of(pane)[1] > 150.0 { lit += 1 }
    }
  }

  lit
}

test "until it's spelled, the city looks the same whatever the word will be" {
  set_time_limit(240s)
  prints = print_all(
    Word.all.map(word => negative_of(history([:pear, :tide, word]), ms: word_is_spelled - 1))
  )
  expect Word.all.filter(word => prints[Int(word)] != prints[0]) == []
}

test "every word but three has weather on its own night" {
  set_time_limit(480s)
  weather = compare_all(Word.all.map(word => (negative_of(history([word])), night_after(word))))
  calm = Word.all.filter(word => not reaches_elsewhere(weather[Int(word)].changes))
  expect calm == [Word.tide, :twin, :fog]
}

test "litter, bent towers and the rest of the damage are still in sight the next night" {
  set_time_limit(240s)
  littering: List<Word> = [
    :winter, :hats, :trees, :bloom, :rain, :mail, :tea, :owl, :cat, :pear, :wool, :ants,
  ]
  damaging: List<Word> = [
    :gale, :melt, :grow, :twin, :gold, :eels, :dream, :tide, :drain, :noon, :fog,
  ]
  whole = Negative { ..night_after(:door), traces: [] }
  damage = compare_all(Word.all.map(word => (night_after(word), whole)))
  for word in Word.all {
    expect reaches_elsewhere(damage[Int(word)].changes) == (littering + damaging).has(word)
  }
}

test "a flood looks like what tonight's story says it has turned to, whatever it was before" {
  set_time_limit(120s)
  stains: List<Word> = [:gold, :tea, :winter]
  open_water =
    List.filled_by(1000, i => Spot { x: 600.0 + 4.0 * F64(i % 100), y: 600.0 + 4.0 * F64(i / 100) })
  samples = print_all(stains.map(word => negative_of(history([:tide, :door, word]))))
    .map(print => print.color_of(open_water))

  tonight = stains[each(0..3)]
  [one, other] = stains.filter(word => word != tonight) else panic("there are two others")
  pasts: List<List<Word>> = [[one], [other], [one, other], [other, one], [tonight, :tide, one]]
  prints = print_all(pasts.map(past => negative_of(history([Word.tide] + past + [tonight]))))
  for i, past in pasts {
    color = prints[i].color_of(open_water)
    gaps =
      samples.map(sample => List.filled_by(3, part => (sample[part] - color[part]).abs()).sum())
    nearest = gaps.find_where(gap => gaps.all(it => gap <= it)) else panic("there are three")
    expect (past, stains[nearest]) == (past, tonight)
  }
}

test "the water is printed at the depth that the story goes by" {
  set_time_limit(120s)

  // Ice shows where the water begins, well away from the steamer.
  words = [Word.tide] + List.filled(each(0, 2, 3), Word.door) + [Word.winter]
  city = negative_of(history(words))
  ice = changes_between(city, without_new_mark(city, 0)).filter(spot => spot.x > 600.0)
  expect ice[0].y.is_near(quay_y - flood_after(words), 4.0)
}

test "EELS lights every window, even after DREAM or NOON, and DREAM puts them all out" {
  set_time_limit(120s)
  expect lamps_on([:rain, :moon, :eels]) == 18 and lamps_on([:rain, :eels, :dream]) == 0
  expect lamps_on([:rain, :dream, :eels]) == 18 and lamps_on([:rain, :noon, :eels]) == 18
  words = left_alone(1, 178)
  expect words[177] == :eels and lamps_on(words) == 18
}
