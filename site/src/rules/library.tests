import ./chronicle { after_nights }

test "a tab that has fallen behind can't save over a longer history" {
  var library = Library {}
  expect library.file(after_nights(1, 5)) and library.file(after_nights(2, 1))
  expect not library.file(after_nights(1, 4))
  expect library.file(after_nights(1, 6))
  expect library.cities == [after_nights(2, 1), after_nights(1, 6)]
}
