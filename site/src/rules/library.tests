import ./chronicle { after_nights, spelling_out }

test "a tab that has fallen behind can't save over a longer history" {
  var library = Library {}
  expect library.shelve(after_nights(1, 5)) and library.shelve(after_nights(2, 1))
  expect not library.shelve(after_nights(1, 4))
  expect library.shelve(after_nights(1, 6))
  expect library.cities == [after_nights(2, 1), after_nights(1, 6)]
}

pub fn saved_text(cities: [Chronicle]) -> Text { json.encode(Library { cities }) }

pub fn cities_in(text: Str) -> List<Chronicle> { json.decode<Library>(text).cities }

// Moves the first lit place in some saved text off the sign.
pub fn with_a_wrong_letter(text: Str) -> Text {
  (before, some(after)) = text.cut_text(`"lit":[`) else panic("the text has no issue")
  before + `"lit":[99` + after
}

test "a damaged city is left out, and those on either side of it are read" {
  (first, last) = (after_nights(2, 10), after_nights(3, 2))
  sound = json.encode(after_nights(1, 3))
  damaged = each(
    with_a_wrong_letter(sound),
    sound.replace("moon", "whale"),
    sound.replace("moon", "zeppelin"),
    sound.replace(`"kept":[]`, `"kept":[5]`),
    sound.replace("tomorrow", "someday"),
    "null",
  )
  text = `{"cities":[` + [json.encode(first), damaged, json.encode(last)].join(",") + "]}"
  expect from_saved(text) == Library { cities: [first, last] }
}

expect from_saved(each("", "[]", `{"cities":7}`, `{"cities":[`)) is none

test "a short history that has been given another city's seed doesn't hide that city's own" {
  library = Library { cities: [after_nights(2, 3), after_nights(2, 10), after_nights(2, 4)] }
  expect library.city(2) == after_nights(2, 10) and library.city(1) == Chronicle(1)
}

test "of two words for one night, the first one shelved stands, though its letters can be kept" {
  var first = spelling_out([:rain, :grow]), library = Library {}
  expect library.shelve(first) and not library.shelve(spelling_out([:rain, :moon]))
  expect first.keep(0) and library.shelve(first)
  expect library.cities == [first]
}
