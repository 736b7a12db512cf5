// Keeps words apart where the punctuation that divided them isn't written.
//
// Chinese and Japanese have no space after a comma. So without its comma, "不，要" (No, we must)
// would read as "不要" (Don't), and "3，5" as "35".

import /speech { Word }
import /text/punctuation
import /text/splitting
import ./overlap { Reach }
import ./timing { TimedWord, untimed }

pub fn keep_apart(edit words: List<TimedWord>, reach: Reach) {
  claim untimed(words) == spaced(untimed(old words), reach)

  for at in 1..words.size {
    if needs_space(words[at - 1].word, words[at].word, reach) { words[at].word.is_attached = false }
  }
}

fn needs_space(previous: Word, word: Word, reach: Reach) -> Bool {
  if not word.follows_punctuation { return false }

  // If corrections are followed, a mark that's gone was taken back, and wasn't just late.
  if not reach.follows_corrections() and not punctuation.is_punctuated(previous.text) {
    return true
  }

  splitting.run_together(previous.text, word.text)
}

// The same words, with a space wherever one stands in for punctuation.
pub spec fn spaced(words: [Word], reach: Reach) -> [Word] {
  // Nothing changes what a word says, or who said it.
  claim result.map(word => (word.speaker, word.text))
    == words.map(word => (word.speaker, word.text))

  last = words.last() else return []
  before = words[..words.size - 1]
  gains_space = last.follows_punctuation
    and before.last() is some(previous)
    and (splitting.run_together(previous.text, last.text)
      or (reach.max_revised == 0 and not punctuation.is_punctuated(previous.text)))
  spaced(before, reach) + [Word { ..last, is_attached: last.is_attached and not gains_space }]
}
