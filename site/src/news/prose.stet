// Joins items as a sentence would.
pub fn series(items: [Text], conjunction: Str) -> Text {
  if items.size < 2 { return items.join("") }
  "{items[..items.size - 1].join(", ")} {conjunction} {items[items.size - 1]}"
}

pub fn capitalized(words: Str) -> Text { "{words[..1].upper_ascii()}{words[1..]}" }

expect series(["A"], "or") == "A" and series(["A", "B", "C"], "or") == "A, B or C"
