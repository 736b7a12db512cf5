// The marks that nobody can see. They stay with their word, but aren't compared or counted.

// What a person sees of a word.
pub fn visible(text: Str) -> Text {
  if text.is_ascii() { return text }

  var seen = ""
  for c in text.chars {
    if not is_invisible(c) { seen.push_char(c) }
  }

  seen
}

// These set the direction of text, as &lrm; and &rlm; do, or are spaces of no width. The joiners
// U+200C and U+200D aren't among them, since they change how their neighbors look.
pub fn is_invisible(c: Char) -> Bool {
  c is '\u{200e}' | '\u{200f}' | '\u{61c}' | '\u{202a}'..='\u{202e}' | '\u{2066}'..='\u{2069}'
    | '\u{200b}' | '\u{2060}' | '\u{feff}'
}
