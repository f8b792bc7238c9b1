import ../rules/chronicle { Issue, after_nights }

fn burning(sign: Sign, issue: Issue, now: Instant) -> Text {
  lit = tubes(sign).filter(tube => brightness(issue.lit, now, tube.place) > 0.0)
  lit
    .sorted_by(tube => (tube.y.to_int_clamped(), tube.x.to_int_clamped()))
    .map(tube => "{Char(tube.letter)}")
    .join("")
}

test "the whole sign is lit at dusk, and then only the word, in reading order" {
  chronicle = after_nights(u32(each(1..=5)), 40)
  sign = chronicle.sign
  for night, issue in chronicle.issues {
    expect burning(sign, issue, Instant { night, ms: 0 }) == sign.text.words().list().join("")
    for ms in [word_is_spelled, morning_begins] {
      expect burning(sign, issue, Instant { night, ms }) == issue.word.text
    }
  }
}
