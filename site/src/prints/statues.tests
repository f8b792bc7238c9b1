// That the statues and their marks are in sight on the promenade, and change smoothly.
import test_tabs
import ../darkroom { Closed, Darkroom, Negative, changes_between, negative_of }
import ../picture/motion { frame_width }
import ../picture/promenade { figure_of, plinth_x, plinth_y }
import ../rules/chronicle { left_alone }
import ../rules/signs { first_seed, raised_by }
import ../rules/statues { statue_of }
import ../rules/timetable { marks_are_made, marks_begin, night_length, word_is_spelled }
import ../rules/traces { history }
import ../rules/words { Mark }

with test_tabs, Darkroom = Closed {}

test "every statue stands on its plinth" {
  set_time_limit(120s)
  words = raised_by(first_seed).words()
  full = Negative { ..negative_of(history(words + words[..6])), traces: [] }
  empty = Negative { ..negative_of(history([:rain])), traces: [] }
  spots = changes_between(full, empty).filter(spot => spot.y < plinth_y - 4.0)
  for index, _ in words {
    expect spots.count(spot => (spot.x - plinth_x(index)).abs() < 16.0) >= 10
  }
}

test "every mark shows on a statue, in a full promenade" {
  set_time_limit(120s)
  words = raised_by(first_seed).words()
  bare = List.filled_by(words.size, plinth => figure_of(statue_of(words[plinth], []), plinth))

  // Those that are marked together stand too far apart to be taken for each other.
  row = each(0..4)
  marked = List
    .filled_by(Mark.all.size, plinth => plinth)
    .filter(plinth => (31.0 * plinth_x(plinth) / frame_width).to_int_clamped() % 4 == row)
  var dressed = copy bare
  for plinth in marked {
    dressed[plinth] = figure_of(statue_of(words[plinth], [Mark.all[plinth]]), plinth)
  }

  city = Negative { ..negative_of(history([:door])), width: 900 }
  spots = changes_between(Negative { ..city, figures: bare }, Negative { ..city, figures: dressed })
  expect marked.size >= 6
  expect marked.filter(plinth => spots.count(spot => (spot.x - plinth_x(plinth)).abs() < 60.0) < 30)
    == []
}

test "nothing jumps as a relic gives way to its statue, on its first visit or a later one" {
  set_time_limit(120s)
  number = each(6, 7, 9, 48)
  issues = history(left_alone(1, number + 1))
  (dawn, dusk) = (negative_of(issues[..number], ms: night_length - 1), negative_of(issues, ms: 0))
  expect changes_between(dawn, dusk).count(spot => spot.y > 600.0) == 0
}

test "nothing jumps as a statue gets one mark and loses another" {
  set_time_limit(120s)
  issues = history(left_alone(1, 9))
  ms = each(word_is_spelled - 1, marks_begin, marks_are_made - 1)
  (before, after) = (negative_of(issues, ms: ms), negative_of(issues, ms: ms + 1))
  expect changes_between(before, after).count(spot => spot.y > 600.0) == 0
}
