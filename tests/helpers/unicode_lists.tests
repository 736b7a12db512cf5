// Lists of characters from Unicode's own data, to check the library's lists against.

import unicode

pub fn chars_with(property: Str) -> List<Char> {
  ranges = unicode.property_ranges(property) else panic("Unicode has no {property}")
  var chars = List<Char>()
  for range in ranges.chunks(2) {
    for code in range[0]..=range[1] { chars.push(Char.of(u32(code)) else continue) }
  }

  chars
}

// Unicode's list lacks the ellipsis, and marks of Greek, Armenian, Hebrew, Tibetan, Coptic and
// Medefaidrin.
pub fn all_stops() -> List<Char> {
  others = "…\u{37e}\u{55c}\u{55e}\u{5c3}\u{f0d}\u{f0e}\u{2cfe}\u{16e9a}"
  (chars_with("Sentence_Terminal") + others.char_list()).sorted()
}
