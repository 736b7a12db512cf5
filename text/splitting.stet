// Divides text into words.

import unicode
import /speech { Speaker, Word }
import ./invisible { is_invisible }
import ./punctuation

// Divides text into words at its whitespace, and between Chinese or Japanese characters.
pub fn split_words(speaker: Speaker, text: Str) -> List<Word> {
  var words = List<Word>()
  for run in unicode.words(text) {
    if not run.chars.all(is_invisible) { add_run(edit words, speaker, run, is_label: false) }
  }

  words
}

// Divides a label in the same way, but keeps even a mark that touches no word.
pub fn split_label(speaker: Speaker, text: Str) -> List<Word> {
  var words = List<Word>()
  for run in unicode.words(text) { add_run(edit words, speaker, run, is_label: true) }

  words
}

// Adds the words of a run, which is text that has no whitespace.
fn add_run(edit words: List<Word>, speaker: Speaker, run: Str, is_label: Bool) {
  parts = split_run(run)
  for at, part in parts {
    follows_punctuation = at > 0 and punctuation.is_punctuated(parts[at - 1])
    words.push(Word { speaker, text: part, is_attached: at > 0, follows_punctuation, is_label })
  }
}

// Says whether two words would be read as one, if no space came between them.
pub fn run_together(first: Str, second: Str) -> Bool { split_run("{first}{second}").size == 1 }

// Chinese and Japanese have no spaces, so each character counts as a word, with its punctuation.
// That punctuation also ends a word of any other script. An invisible mark has no say.
fn split_run(run: Str) -> List<Str> {
  if run.is_ascii() { return [run] }

  var parts = List<Str>(), start = 0, at = 0, stage = Stage.spaced, last: Char? = none
  for grapheme in unicode.graphemes(run) {
    (c, _) = grapheme.bytes.decode_char(0) else panic("a grapheme is never empty")
    if not is_invisible(c) {
      if last is some(previous) and begins_word(stage, previous, c, run[at..]) {
        parts.push(run[start..at])
        start = at
        stage = first_stage(stage, c)
      } else {
        stage = next_stage(stage, c)
      }

      last = c
    }

    at += grapheme.size
  }

  parts.push(run[start..])
  parts
}

// What the word that's being read has so far.
type Stage =
  | spaced          // It has no Chinese or Japanese character, as in "Go".
  | unspaced        // It has one, as in "好".
  | spaced_ended    // A mark has ended it, as in "Go、".
  | unspaced_ended  // A mark has ended it, as in "好。".

// Says whether `c`, which `rest` begins with, is the start of another word.
fn begins_word(stage: Stage, previous: Char, c: Char, rest: Str) -> Bool {
  match stage {
    :spaced => is_own_word(c) and not stay_together(previous, c)
    :unspaced => not stay_together(previous, c)
    :spaced_ended | :unspaced_ended =>
      not stays_with_ending_mark(c) or (is_word_ending_mark(previous) and is_dotted_word(rest))
  }
}

// The stage of a word that begins with `c`, given that of the word before it.
fn first_stage(before: Stage, c: Char) -> Stage {
  is_length_mark = is_wave(c) and before is (:unspaced | :unspaced_ended)
  if is_length_mark { :unspaced } else { next_stage(:spaced, c) }
}

// The stage of a word once `c` has joined it. Any script's full stop ends a Chinese or Japanese
// word, but one in another word may be the dot of "example.com".
fn next_stage(stage: Stage, c: Char) -> Stage {
  match stage {
    :spaced if is_own_word(c) => :unspaced
    :spaced if is_word_ending_mark(c) => :spaced_ended
    :unspaced if is_word_ending_mark(c) or punctuation.is_sentence_ending_mark(c) => :unspaced_ended
    else => stage
  }
}

// Each Chinese or Japanese character is a word. Unicode gives no one script to "ー", to some marks
// of repetition, or to "〆" and "〼".
fn is_own_word(c: Char) -> Bool {
  unicode.script(c) is (:han | :hiragana | :katakana)
    or c is ('ー' | 'ｰ' | '\u{3003}' | '〱'..='〵' | '〆' | '〼')
}

// After a Japanese character, this is a mark of length. In "10〜20", it's part of a word.
fn is_wave(c: Char) -> Bool { c is '〜' | '～' | '〰' }

// These end a word of any script, with no space. "．" and "：" aren't among them, since they're
// also in "3．5" and "10：30".
fn is_word_ending_mark(c: Char) -> Bool { c is '。' | '，' | '、' | '？' | '！' }

// Once a mark has ended a word, only these still join it. A sign such as "#" would hide that mark,
// so it begins the next word.
fn stays_with_ending_mark(c: Char) -> Bool {
  stays_with_previous_character(c)
    and (punctuation.is_quote_or_closing_bracket(c) or punctuation.is_sentence_punctuation(c))
}

// The dot of ".5" or ".NET" is no full stop.
fn is_dotted_word(text: Str) -> Bool {
  rest = text.strip_prefix(".") else return false
  rest.chars.first_where(c => not is_invisible(c)) is some('0'..='9' | 'a'..='z' | 'A'..='Z')
}

fn stay_together(first: Char, second: Char) -> Bool {
  stays_with_next_character(first) or stays_with_previous_character(second)
}

// An opening bracket or quote is never a word by itself if a character follows it.
fn stays_with_next_character(c: Char) -> Bool {
  unicode.category(c) is :open_punctuation | :initial_punctuation
}

// Other punctuation, or a modifier, doesn't begin a word after a Chinese or Japanese character.
fn stays_with_previous_character(c: Char) -> Bool {
  unicode.category(c) is (:close_punctuation | :final_punctuation | :other_punctuation
      | :modifier_letter)
    and not is_own_word(c)
}
