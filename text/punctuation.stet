// Says which marks end a sentence or punctuate one, and which words end in them.

import unicode
import ./invisible { is_invisible }

pub fn ends_sentence(word: Str) -> Bool {
  last = last_before_closers(word) else return false

  // Greek's question mark is nearly always typed as a semicolon.
  is_stop(last) or (last == ';' and word.chars.any(c => unicode.script(c) is :greek))
}

pub fn is_punctuated(text: Str) -> Bool {
  last_before_closers(text) is some(last) and is_sentence_punctuation(last)
}

fn last_before_closers(text: Str) -> Char? {
  var inside = unicode.split_suffix_where(text, c => is_closer(c) or is_invisible(c)).0
  inside.next_back()
}

// A closing bracket, or any quotation mark, since one that opens in English may close in German.
pub fn is_closer(c: Char) -> Bool {
  unicode.category(c) is (:close_punctuation | :final_punctuation | :initial_punctuation)
    or c is ('>' | '＞')
    or quotation_marks.has(Int(c))
}

pub fn is_sentence_punctuation(c: Char) -> Bool {
  is_stop(c) or c is (',' | ';' | ':' | '，' | '、' | '،')
}

// A full stop, question mark or exclamation mark of any script. Unicode's list lacks the ellipsis,
// and marks of Greek, Armenian, Hebrew, Tibetan, Coptic and Medefaidrin.
pub fn is_stop(c: Char) -> Bool {
  if Int(c) < 128 { return c is '.' | '?' | '!' }

  sentence_terminals.has(Int(c))
    or c is ('…' | '\u{37e}' | '\u{55c}' | '\u{55e}' | '\u{5c3}' | '\u{f0d}' | '\u{f0e}')
    or c is ('\u{2cfe}' | '\u{16e9a}')
}

pub const sentence_terminals: Set<Int> = codes_with("Sentence_Terminal")
const quotation_marks: Set<Int> = codes_with("Quotation_Mark")

fn codes_with(property: Str) -> Set<Int> {
  ranges = unicode.property_ranges(property) else panic("Unicode has this property")
  var codes = Set<Int>()
  for range in ranges.chunks(2) {
    for code in range[0]..=range[1] { codes.add(code) }
  }

  codes
}
