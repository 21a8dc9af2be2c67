// Every text of up to five characters, out of those that turn up in numbers.
fn spellings() -> List<Text> {
  var all: List<Text> = [""], longest: List<Text> = [""]
  for _ in 0..5 {
    longest = longest.flat_map(start => "07.Ee+-,".char_list().map(next => "{start}{next}"))
    all.extend(longest)
  }

  all
}

// The same digits without any spare zeros, or none if the text isn't just digits around a point.
fn tidied(text: Str) -> Text? {
  (whole, after_point) = text.cut('.')
  digits = "{whole}{after_point else ""}"
  if digits.is_empty() or not digits.bytes.all(byte => byte.is_digit()) { return none }

  var before = whole, after = after_point else ""
  while before.starts_with("0") { before = before[1..] }
  while after.ends_with("0") { after = after[..after.size - 1] }
  "{before.pad_start(1, '0')}{if after.is_empty() { "" } else { "." }}{after}"
}

fn reading<T: Shown>(text: Str, found: T?) -> Text {
  if found is some(number) { "{text} is {number}" } else { "{text} is refused" }
}

test "every kind of number is read only if it's written out in full, and has just those digits" {
  for text in spellings() {
    expected = "{text} is {tidied(text) else "refused"}"
    expect reading(text, Quantity.read(text)) == expected
    expect reading(text, Fraction.read(text)) == expected
  }
}
