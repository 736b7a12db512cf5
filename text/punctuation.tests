import /tests/helpers/unicode_lists { all_stops }

test "only these marks end a sentence" {
  var stops = List<Char>()
  for code in 0..=0x10ffff {
    c = Char.of(u32(code)) else continue
    if ends_sentence("no{c}") { stops.push(c) }
  }

  expect stops == all_stops()
}
