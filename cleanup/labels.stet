// Puts the speaker's name at the start of each turn, where the reader can see it.
//
// A label is set as words, so the line limits and the reading speed count it like any others.

import /speech { Speaker, Word }
import ./timing { TimedWord }

// A label starts with its turn's first word, and takes none of that word's time.
pub fn add(words: [TimedWord]) -> List<TimedWord> {
  // The meeting begins as if nobody named had been speaking, so an unnamed opening has no label.
  var shown = List<TimedWord>(), speaker: Speaker = Frozen.of("")
  for timed in words {
    if timed.word.speaker == speaker {
      shown.push(timed)
      continue
    }

    speaker = timed.word.speaker
    shown.append(label_of(speaker)
      .map(word => TimedWord { word, start: timed.start, end: timed.start }))
    shown.push(TimedWord { ..timed, word: Word { ..timed.word, is_attached: false } })
  }

  shown
}

fn label_of(speaker: Speaker) -> List<Word> {
  speech.split_label(speaker, if speaker.is_empty() { "(unnamed):" } else { "{speaker}:" })
}
