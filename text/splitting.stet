// Divides text into words.

import unicode
import /speech { Speaker, Word }
import ./invisible { is_invisible }
import ./punctuation

// Divides text into words at its whitespace, and between Chinese or Japanese characters.
pub fn split_words(speaker: Speaker, text: Str) -> List<Word> {
  var words = List<Word>()
  for run in unicode.words(text) {
    if run.chars.all(is_invisible) { continue }

    parts = split_unspaced(run)
    for at, part in parts {
      follows_punctuation = at > 0 and punctuation.is_punctuated(parts[at - 1])
      words.push(Word { speaker, text: part, is_attached: at > 0, follows_punctuation })
    }
  }

  words
}

// Divides a label in the same way, but keeps even a mark that touches no word.
pub fn split_label(speaker: Speaker, text: Str) -> List<Word> {
  var words = List<Word>()
  for run in unicode.words(text) {
    for at, part in split_unspaced(run) {
      words.push(Word { speaker, text: part, is_attached: at > 0, is_label: true })
    }
  }

  words
}

// Says whether two words would be read as one, if no space came between them.
pub fn run_together(first: Str, second: Str) -> Bool { split_unspaced("{first}{second}").size == 1 }

// Chinese and Japanese have no spaces, so each character counts as a word, with its punctuation.
// That punctuation also ends a word of any other script.
fn split_unspaced(run: Str) -> List<Str> {
  if run.is_ascii() { return [run] }

  var parts = List<Str>(), start = 0, at = 0, last: Char? = none
  var has_unspaced = false, has_ended = false
  for grapheme in unicode.graphemes(run) {
    (c, _) = grapheme.bytes.decode_char(0) else panic("a grapheme is never empty")
    if is_invisible(c) {
      at += grapheme.size
      continue
    }

    is_unspaced = is_own_word(c) or (has_unspaced and is_wave(c))
    begins_word = match last {
      none => false
      some(mark) if has_ended =>
        not trails_end(c) or (is_divider(mark) and is_dotted_word(run[at..]))
      some(before) =>
        (has_unspaced or is_unspaced) and not (clings_to_next(before) or clings_to_last(c))
    }

    if begins_word {
      parts.push(run[start..at])
      (start, has_unspaced, has_ended) = (at, false, false)
    }

    has_unspaced = has_unspaced or is_unspaced
    has_ended = has_ended or is_divider(c) or (has_unspaced and punctuation.is_stop(c))
    last = c
    at += grapheme.size
  }

  parts.push(run[start..])
  parts
}

// Unicode gives no one script to "ー", to some marks of repetition, or to "〆" and "〼".
fn is_own_word(c: Char) -> Bool {
  unicode.script(c) is (:han | :hiragana | :katakana)
    or c is ('ー' | 'ｰ' | '\u{3003}' | '〱'..='〵' | '〆' | '〼')
}

// After a Japanese character, this is a mark of length. In "10〜20", it's part of a word.
fn is_wave(c: Char) -> Bool { c is '〜' | '～' | '〰' }

// "．" and "：" aren't among these, since they're also in "3．5" and "10：30".
fn is_divider(c: Char) -> Bool { c is '。' | '，' | '、' | '？' | '！' }

// A sign such as "#" would hide the mark that ended the word, so it begins the next.
fn trails_end(c: Char) -> Bool {
  clings_to_last(c) and (punctuation.is_closer(c) or punctuation.is_sentence_punctuation(c))
}

// The dot of ".5" or ".NET" is no full stop.
fn is_dotted_word(text: Str) -> Bool {
  rest = text.strip_prefix(".") else return false
  rest.chars.first_where(c => not is_invisible(c)) is some('0'..='9' | 'a'..='z' | 'A'..='Z')
}

fn clings_to_next(c: Char) -> Bool {
  unicode.category(c) is :open_punctuation | :initial_punctuation
}

fn clings_to_last(c: Char) -> Bool {
  unicode.category(c) is (:close_punctuation | :final_punctuation | :other_punctuation
      | :modifier_letter)
    and not is_own_word(c)
}
