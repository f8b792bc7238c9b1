import ../rules/signs { Sign }

test "no two statues share a plinth" {
  for sign in Sign.all {
    spots = List.filled_by(sign.words().size, index => plinth_x(index).to_int_clamped())
    expect Set.of(spots).size == spots.size
  }
}
