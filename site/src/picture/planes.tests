import ../rules/timetable { morning_begins, photograph_is_taken }
import ../rules/words { Word }
import ./scene { scene_after }

// What's drawn on each plane, from back to front.
fn planes_after(words: [Word], ms: Int = photograph_is_taken) -> List<Text> {
  Plane.all.map(plane => {
    back_to_front(scene_after(words, ms: ms), plane)
      .map(it => "{it.pass.name} {it.trace.word.text}")
      .join(", ")
  })
}

test "ordinary relics go by their perches, and a prominent one goes in front of them" {
  expect planes_after([:lion, :moon, :whale, :door, :train, :planet]) == [
    "ordinary MOON",
    "ordinary DOOR, ordinary PLANET, ordinary LION, prominent TRAIN, new_trimmings TRAIN",
    "ordinary WHALE",
  ]
}

test "the moon stays behind the towers while its nest comes out, and a hat stays with it" {
  expect planes_after([:moon, :owl]) == ["prominent MOON", "ordinary OWL, new_trimmings MOON", ""]
  expect planes_after([:moon, :hats]) == ["prominent MOON", "ordinary HATS", ""]
}

test "a prominent relic on a roof comes in front of a newer one in the harbor next door" {
  expect planes_after([:melt, :door, :eels, :hats])
    == ["", "ordinary HATS, prominent DOOR, prominent MELT", "prominent EELS, prominent MELT"]
}

test "a relic that's leaving goes over the water" {
  expect planes_after([:moon, :door, :door, :door, :door, :door], ms: morning_begins + 2000)[2]
    == "ordinary MOON"
}
