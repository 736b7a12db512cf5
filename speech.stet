// The words of a meeting, and the cues that they arrive in.

import unicode

// A time from the start of the recording, or a length of time. WebVTT has nothing finer than a
// millisecond, so whatever holds of these numbers also holds of the times that are written.
pub type Millis = Int

// The name in a voice tag, which all of its words share. It's empty if nobody was named.
pub type Speaker = Frozen<Text>

pub data Word {
  speaker: Speaker,
  text: Text,
  is_attached: Bool = false,          // It follows the word before it with no space.
  follows_punctuation: Bool = false,  // In its own cue, it's attached to sentence punctuation.
  is_label: Bool = false,             // It wasn't said, but is shown to name the speaker.
}

// A cue as a file gives it. In a damaged file, it may end before it starts.
pub data Cue { start: Millis, end: Millis, words: List<Word> }

// Divides text into words at its whitespace, and between Chinese or Japanese characters.
pub fn split_words(speaker: Speaker, text: Str) -> List<Word> {
  var words = List<Word>()
  for run in unicode.words(text) {
    if run.chars.all(is_invisible) { continue }

    parts = split_unspaced(run)
    for at, part in parts {
      follows_punctuation = at > 0 and is_punctuated(parts[at - 1])
      words.push(Word { speaker, text: part, is_attached: at > 0, follows_punctuation })
    }
  }

  words
}

// Divides a label in the same way, but keeps even a mark that touches no word.
pub fn split_label(speaker: Speaker, text: Str) -> List<Word> {
  var words = List<Word>()
  for run in unicode.words(text) {
    for at, part in split_unspaced(run) {
      words.push(Word { speaker, text: part, is_attached: at > 0, is_label: true })
    }
  }

  words
}

// Says whether two words would be read as one, if no space came between them.
pub fn run_together(first: Str, second: Str) -> Bool { split_unspaced("{first}{second}").size == 1 }

// Chinese and Japanese have no spaces, so each character counts as a word, with its punctuation.
// That punctuation also ends a word of any other script.
fn split_unspaced(run: Str) -> List<Str> {
  if run.is_ascii() { return [run] }

  var parts = List<Str>(), start = 0, at = 0, last: Char? = none
  var has_unspaced = false, has_ended = false
  for grapheme in unicode.graphemes(run) {
    (c, _) = grapheme.bytes.decode_char(0) else panic("a grapheme is never empty")
    if is_invisible(c) {
      at += grapheme.size
      continue
    }

    is_unspaced = is_own_word(c) or (has_unspaced and is_wave(c))
    begins_word = match last {
      none => false
      some(mark) if has_ended =>
        not trails_end(c) or (is_divider(mark) and is_dotted_word(run[at..]))
      some(before) =>
        (has_unspaced or is_unspaced) and not (clings_to_next(before) or clings_to_last(c))
    }

    if begins_word {
      parts.push(run[start..at])
      (start, has_unspaced, has_ended) = (at, false, false)
    }

    has_unspaced = has_unspaced or is_unspaced
    has_ended = has_ended or is_divider(c) or (has_unspaced and is_stop(c))
    last = c
    at += grapheme.size
  }

  parts.push(run[start..])
  parts
}

// Unicode gives no one script to "ー", to some marks of repetition, or to "〆" and "〼".
fn is_own_word(c: Char) -> Bool {
  unicode.script(c) is (:han | :hiragana | :katakana)
    or c is ('ー' | 'ｰ' | '\u{3003}' | '〱'..='〵' | '〆' | '〼')
}

// After a Japanese character, this is a mark of length. In "10〜20", it's part of a word.
fn is_wave(c: Char) -> Bool { c is '〜' | '～' | '〰' }

// "．" and "：" aren't among these, since they're also in "3．5" and "10：30".
fn is_divider(c: Char) -> Bool { c is '。' | '，' | '、' | '？' | '！' }

// A sign such as "#" would hide the mark that ended the word, so it begins the next.
fn trails_end(c: Char) -> Bool {
  clings_to_last(c) and (is_closer(c) or is_sentence_punctuation(c))
}

// The dot of ".5" or ".NET" is no full stop.
fn is_dotted_word(text: Str) -> Bool {
  rest = text.strip_prefix(".") else return false
  rest.chars.first_where(c => not is_invisible(c)) is some('0'..='9' | 'a'..='z' | 'A'..='Z')
}

fn clings_to_next(c: Char) -> Bool {
  unicode.category(c) is :open_punctuation | :initial_punctuation
}

fn clings_to_last(c: Char) -> Bool {
  unicode.category(c) is (:close_punctuation | :final_punctuation | :other_punctuation
      | :modifier_letter)
    and not is_own_word(c)
}

// What a person sees of a word. The rest is written out with it, but isn't compared or counted.
pub fn visible(text: Str) -> Text {
  if text.is_ascii() { return text }

  var seen = ""
  for c in text.chars {
    if not is_invisible(c) { seen.push_char(c) }
  }

  seen
}

// These set the direction of text, as &lrm; and &rlm; do, or are spaces of no width. The joiners
// U+200C and U+200D aren't among them, since they change how their neighbors look.
fn is_invisible(c: Char) -> Bool {
  c is '\u{200e}' | '\u{200f}' | '\u{61c}' | '\u{202a}'..='\u{202e}' | '\u{2066}'..='\u{2069}'
    | '\u{200b}' | '\u{2060}' | '\u{feff}'
}

pub fn Word.ends_sentence(self) -> Bool {
  last = last_before_closers(@text) else return false

  // Greek's question mark is nearly always typed as a semicolon.
  is_stop(last) or (last == ';' and @text.chars.any(c => unicode.script(c) is :greek))
}

pub fn is_punctuated(text: Str) -> Bool {
  last_before_closers(text) is some(last) and is_sentence_punctuation(last)
}

fn last_before_closers(text: Str) -> Char? {
  var inside = unicode.split_suffix_where(text, c => is_closer(c) or is_invisible(c)).0
  inside.next_back()
}

// A closing bracket, or any quotation mark, since one that opens in English may close in German.
fn is_closer(c: Char) -> Bool {
  unicode.category(c) is (:close_punctuation | :final_punctuation | :initial_punctuation)
    or c is ('>' | '＞')
    or quotation_marks.has(Int(c))
}

pub fn is_sentence_punctuation(c: Char) -> Bool {
  is_stop(c) or c is (',' | ';' | ':' | '，' | '、' | '،')
}

// A full stop, question mark or exclamation mark of any script. Unicode's list lacks the ellipsis,
// and marks of Greek, Armenian, Hebrew, Tibetan, Coptic and Medefaidrin.
fn is_stop(c: Char) -> Bool {
  if Int(c) < 128 { return c is '.' | '?' | '!' }

  sentence_terminals.has(Int(c))
    or c is ('…' | '\u{37e}' | '\u{55c}' | '\u{55e}' | '\u{5c3}' | '\u{f0d}' | '\u{f0e}')
    or c is ('\u{2cfe}' | '\u{16e9a}')
}

pub const sentence_terminals: Set<Int> = codes_with("Sentence_Terminal")
const quotation_marks: Set<Int> = codes_with("Quotation_Mark")

fn codes_with(property: Str) -> Set<Int> {
  ranges = unicode.property_ranges(property) else panic("Unicode has this property")
  var codes = Set<Int>()
  for range in ranges.chunks(2) {
    for code in range[0]..=range[1] { codes.add(code) }
  }

  codes
}

pub fn is_quote(c: Char) -> Bool { c is '"' | '“' | '”' | '„' | '«' | '»' | '「' | '」' }

pub fn join_words(words: [Word]) -> Text {
  claim result == joined(words)

  // The spaces that are written are those that the line limits and the reading speed count.
  claim result.size == words.sum(word => word.text.size) + space_count(words)

  var text = ""
  for at, word in words {
    if at > 0 and not word.is_attached { text.push(' ') }
    text.add(word.text)
  }

  text
}

pub spec fn joined(words: [Word]) -> [u8] {
  first = words.first() else return []
  first.text.bytes + words[1..].flat_map(word => if word.is_attached {
    word.text.bytes
  } else {
    [' '] + word.text.bytes
  })
}

pub spec fn space_count(words: [Word]) -> Int {
  if words.is_empty() { 0 } else { words[1..].count(word => not word.is_attached) }
}

// The number of characters that a person sees in a word.
pub fn Word.width(self) -> Int { unicode.grapheme_count(visible(@text)) }

// What a word adds to the length of a line that already has one.
pub fn Word.added_width(self) -> Int {
  @width() + if @is_attached { 0 } else { 1 }
}
