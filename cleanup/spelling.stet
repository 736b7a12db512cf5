// Decides which spellings are the same word.

import unicode
import /text/invisible { visible }
import /text/punctuation

// What's compared of a word. Recognizers revise case and punctuation as a sentence grows, so those
// don't count. Marks that change the meaning do, as in we're, -5, .5, 5% and C#.
pub fn match_key(text: Str) -> Text {
  // Once what's invisible and the marks around the word are gone, only its case and the shape of an
  // apostrophe change. The claims about overlap call this function, so they rest on this one.
  claim result == unicode.name_key(core_of(visible(text))).replace("’", "'")

  unicode.name_key(bare_word(visible(text))).replace("’", "'")
}

fn bare_word(text: Str) -> Str {
  claim result == core_of(text)

  // Whichever marks are listed, a word never loses an ASCII letter, digit, apostrophe or sign.
  claim result.bytes.filter(has_meaning) == text.bytes.filter(has_meaning)

  proof opening_has_no_meaning(text)
  proof closing_has_no_meaning(without_opening(text))
  bare = trim_closing(trim_opening(text))
  if bare.is_empty() { text } else { bare }
}

fn trim_opening(text: Str) -> Str {
  claim result == without_opening(text)

  unicode.split_prefix_where(text, c => is_ignored_quote(c) or c is ('¿' | '¡')).1
}

fn trim_closing(text: Str) -> Str {
  claim result == without_closing(text)

  unicode.split_suffix_where(text, is_closing_mark).0
}

fn is_closing_mark(c: Char) -> Bool {
  claim result == may_close(Int(c))

  is_ignored_quote(c) or punctuation.is_sentence_punctuation(c)
}

// A match ignores these around a word. A single quote counts, since it may be the apostrophe of
// dogs' or 'em.
fn is_ignored_quote(c: Char) -> Bool { c is '"' | '“' | '”' | '„' | '«' | '»' | '「' | '」' }

spec fn has_meaning(byte: u8) -> Bool {
  byte is 'a'..='z' | 'A'..='Z' | '0'..='9' | '\'' | '-' | '+' | '%' | '$' | '#'
}

proof fn opening_has_no_meaning(text: [u8]) {
  claim without_opening(text).filter(has_meaning) == text.filter(has_meaning)
}

proof fn closing_has_no_meaning(text: [u8]) {
  claim without_closing(text).filter(has_meaning) == text.filter(has_meaning)
}

// A word without the marks around it. One that's all marks stays whole.
spec fn core_of(text: [u8]) -> [u8] {
  core = without_closing(without_opening(text))
  if core.is_empty() { text } else { core }
}

spec fn without_opening(text: [u8]) -> [u8] {
  decreases text.size

  if text.is_empty() or not utf8_whole(text, 0) { return text }
  if may_open(utf8_point(text, 0)) { without_opening(text[utf8_width(text[0])..]) } else { text }
}

spec fn without_closing(text: [u8]) -> [u8] {
  decreases text.size

  // The last character starts at the last byte that isn't a UTF-8 continuation.
  last = text.find_last_where(byte => byte is not 128..=191) else return text
  if not utf8_whole(text, last) { return text }
  if may_close(utf8_point(text, last)) { without_closing(text[..last]) } else { text }
}

// The claims have their own lists of marks, so that a slip in the code's lists breaks a proof.
// They share only Unicode's list of the marks that end a sentence.
spec fn may_open(code: Int) -> Bool { is_double_quote(code) or code is ('¿' | '¡') }

spec fn may_close(code: Int) -> Bool {
  is_double_quote(code)
    or code is ('.' | '?' | '!' | '…')
    or (code > 127 and punctuation.sentence_terminals.has(code))
    or code is (0x37e | 0x55c | 0x55e | 0x5c3 | 0xf0d | 0xf0e | 0x2cfe | 0x16e9a)
    or code is (',' | ';' | ':' | '，' | '、' | '،')
}

spec fn is_double_quote(code: Int) -> Bool {
  code is '"' | '“' | '”' | '„' | '«' | '»' | '「' | '」'
}
