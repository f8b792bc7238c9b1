// That a relic looks gold on the night that it's gilded, whatever it wears.
import test_tabs
import ../darkroom {
  Closed, Darkroom, Negative, compare_all, is_gold, is_red, is_white, least_mark_pixels,
  negative_of, old_touch, with_soot_reversed, without_new_mark,
}
import ../news/edition { Edition }
import ../rules/annals { Annals }
import ../rules/traces { history }
import ../rules/words { Mark, Word }

with test_tabs, Darkroom = Closed {}

// Lists the cities in which this relic's new gilding is too slight, or leaves it some other color.
// The relic's own pixels are judged in three bands.
fn poorly_gilded(cities: [Negative], relic: Int) -> List<List<Mark>> {
  seen = compare_all(cities.flat_map(city => {
    plain = without_new_mark(city, relic)
    [(city, plain), (plain, with_soot_reversed(plain, relic))].list()
  }))

  var poor = List<List<Mark>>()
  for i, city in cities {
    (gilding, body) = (seen[2 * i], seen[2 * i + 1].changes)
    bands = body.chunks(body.size.ceil_div(3)).map(band => gilding.print.color_of(band))
    if gilding.changes.size < least_mark_pixels or not bands.all(is_gold) {
      poor.push(city.traces[relic].touches.map(touch => touch.mark))
    }
  }

  poor
}

test "whatever a relic wears, it looks gold on the night that it's gilded" {
  set_time_limit(480s)
  city = negative_of(history([each(Word.gold, :drain, :moon), :gold]))
  cities = Mark.all.filter(mark => mark != :gilded).map(mark => {
    var dressed = copy city
    dressed.traces[0].touches.insert(0, old_touch(mark))
    dressed
  })

  expect poorly_gilded(cities, 0) == []
}

test "a plug and a crown that are gilded in their sweaters look gold" {
  set_time_limit(120s)
  city = negative_of(history([:grow, :gold, :drain, :wool, :gold]), seed: 5)
  expect Edition(Annals(city.issues), city.now).listings[2..4].map(it => it.state)
    == ["in a sweater, gilded", "shrunken, in a sweater, gilded"]
  expect poorly_gilded([city], 1) + poorly_gilded([city], 2) == []
}

test "a sweater is red and white again on the night after it looked gold" {
  set_time_limit(120s)
  issues = history([:grow, :gold, :drain, :wool, :gold, :owl])
  (gilding, after) = (negative_of(issues[..5], seed: 5), negative_of(issues, seed: 5))
  plug = Edition(Annals(issues), after.now).listings.first_where(it => it.word == :drain)
  expect plug?.state == "in a sweater, gilded"

  [before, since] = compare_all([gilding, after].map(city => (city, with_soot_reversed(city, 2))))
      .map(body => body.changes.map(spot => body.print.color_of([spot])))
    else panic("there are two nights")
  expect before.count(is_red) == 0 and before.count(is_gold) > before.size / 2
  expect since.count(is_red) >= least_mark_pixels and since.count(is_white) >= 20
}
