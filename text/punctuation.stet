// Says which marks end a sentence or punctuate one, and which words end in them.

import unicode
import ./invisible { is_invisible }

// Such a word is never withdrawn, and is a good place to end a cue.
pub fn ends_sentence(word: Str) -> Bool {
  last = last_before_closing_marks(word) else return false

  // Greek's question mark is nearly always typed as a semicolon.
  is_sentence_ending_mark(last)
    or (last == ';' and word.chars.any(c => unicode.script(c) is :greek))
}

// Says whether a word ends in sentence punctuation. A space may stand in for that if it's lost.
pub fn is_punctuated(word: Str) -> Bool {
  last_before_closing_marks(word) is some(last) and is_sentence_punctuation(last)
}

fn last_before_closing_marks(word: Str) -> Char? {
  var inside =
    unicode.split_suffix_where(word, c => is_quote_or_closing_bracket(c) or is_invisible(c)).0
  inside.next_back()
}

// These may stand after a word's punctuation without hiding it. Any quotation mark counts, since
// one that opens in English may close in German.
pub fn is_quote_or_closing_bracket(c: Char) -> Bool {
  unicode.category(c) is (:close_punctuation | :final_punctuation | :initial_punctuation)
    or c is ('>' | '＞')
    or quotation_marks.has(Int(c))
}

// A match ignores these after a word, since a recognizer adds and changes them as it goes.
pub fn is_sentence_punctuation(c: Char) -> Bool {
  is_sentence_ending_mark(c) or c is (',' | ';' | ':' | '，' | '、' | '،')
}

// A full stop, question mark or exclamation mark of any script. Unicode's list lacks the ellipsis,
// and marks of Greek, Armenian, Hebrew, Tibetan, Coptic and Medefaidrin.
pub fn is_sentence_ending_mark(c: Char) -> Bool {
  if Int(c) < 128 { return c is '.' | '?' | '!' }

  sentence_terminals.has(Int(c))
    or c is ('…' | '\u{37e}' | '\u{55c}' | '\u{55e}' | '\u{5c3}' | '\u{f0d}' | '\u{f0e}')
    or c is ('\u{2cfe}' | '\u{16e9a}')
}

pub const sentence_terminals: Set<Int> = codes_with("Sentence_Terminal")
const quotation_marks: Set<Int> = codes_with("Quotation_Mark")

fn codes_with(property: Str) -> Set<Int> {
  ranges = unicode.property_ranges(property) else panic("Unicode has this property")
  var codes = Set<Int>()
  for range in ranges.chunks(2) {
    for code in range[0]..=range[1] { codes.add(code) }
  }

  codes
}
