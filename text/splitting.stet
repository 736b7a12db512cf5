// Divides text into words.

import unicode
import /speech { Speaker, Word }
import ./invisible { is_invisible }
import ./punctuation

// Divides text into words at its whitespace, and between Chinese or Japanese characters.
pub fn split_words(speaker: Speaker, text: Str) -> List<Word> {
  var words = List<Word>()
  for run in unicode.words(text) {
    if run.chars.all(is_invisible) { continue }

    parts = split_unspaced(run)
    for at, part in parts {
      follows_punctuation = at > 0 and punctuation.is_punctuated(parts[at - 1])
      words.push(Word { speaker, text: part, is_attached: at > 0, follows_punctuation })
    }
  }

  words
}

// Divides a label in the same way, but keeps even a mark that touches no word.
pub fn split_label(speaker: Speaker, text: Str) -> List<Word> {
  var words = List<Word>()
  for run in unicode.words(text) {
    for at, part in split_unspaced(run) {
      words.push(Word { speaker, text: part, is_attached: at > 0, is_label: true })
    }
  }

  words
}

// Says whether two words would be read as one, if no space came between them.
pub fn run_together(first: Str, second: Str) -> Bool { split_unspaced("{first}{second}").size == 1 }

// Chinese and Japanese have no spaces, so each character counts as a word, with its punctuation.
// That punctuation also ends a word of any other script.
fn split_unspaced(run: Str) -> List<Str> {
  if run.is_ascii() { return [run] }

  var parts = List<Str>(), start = 0, at = 0, last: Char? = none
  var has_unspaced = false, has_ended = false
  for grapheme in unicode.graphemes(run) {
    (c, _) = grapheme.bytes.decode_char(0) else panic("a grapheme is never empty")
    if is_invisible(c) {
      at += grapheme.size
      continue
    }

    is_unspaced = is_own_word(c) or (has_unspaced and is_wave(c))
    begins_word = match last {
      none => false
      some(mark) if has_ended =>
        not stays_with_ending_mark(c) or (is_word_ending_mark(mark) and is_dotted_word(run[at..]))
      some(before) => (has_unspaced or is_unspaced)
        and not (stays_with_next_character(before) or stays_with_previous_character(c))
    }

    if begins_word {
      parts.push(run[start..at])
      (start, has_unspaced, has_ended) = (at, false, false)
    }

    has_unspaced = has_unspaced or is_unspaced
    has_ended = has_ended
      or is_word_ending_mark(c)
      or (has_unspaced and punctuation.is_sentence_ending_mark(c))
    last = c
    at += grapheme.size
  }

  parts.push(run[start..])
  parts
}

// Each Chinese or Japanese character is a word. Unicode gives no one script to "ー", to some marks
// of repetition, or to "〆" and "〼".
fn is_own_word(c: Char) -> Bool {
  unicode.script(c) is (:han | :hiragana | :katakana)
    or c is ('ー' | 'ｰ' | '\u{3003}' | '〱'..='〵' | '〆' | '〼')
}

// After a Japanese character, this is a mark of length. In "10〜20", it's part of a word.
fn is_wave(c: Char) -> Bool { c is '〜' | '～' | '〰' }

// These end a word of any script, with no space. "．" and "：" aren't among them, since they're
// also in "3．5" and "10：30".
fn is_word_ending_mark(c: Char) -> Bool { c is '。' | '，' | '、' | '？' | '！' }

// Once a mark has ended a word, only these still join it. A sign such as "#" would hide that mark,
// so it begins the next word.
fn stays_with_ending_mark(c: Char) -> Bool {
  stays_with_previous_character(c)
    and (punctuation.is_quote_or_closing_bracket(c) or punctuation.is_sentence_punctuation(c))
}

// The dot of ".5" or ".NET" is no full stop.
fn is_dotted_word(text: Str) -> Bool {
  rest = text.strip_prefix(".") else return false
  rest.chars.first_where(c => not is_invisible(c)) is some('0'..='9' | 'a'..='z' | 'A'..='Z')
}

// An opening bracket or quote is never a word by itself if a character follows it.
fn stays_with_next_character(c: Char) -> Bool {
  unicode.category(c) is :open_punctuation | :initial_punctuation
}

// Other punctuation, or a modifier, doesn't begin a word after a Chinese or Japanese character.
fn stays_with_previous_character(c: Char) -> Bool {
  unicode.category(c) is (:close_punctuation | :final_punctuation | :other_punctuation
      | :modifier_letter)
    and not is_own_word(c)
}
