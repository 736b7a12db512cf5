// Puts the speaker's name at the start of each turn, where the reader can see it.
//
// A label is set as words, so the line limits and the reading speed count it like any others.

import /speech { Speaker, Word }
import /text/splitting
import ./timing { TimedWord, untimed }

// A label starts with its turn's first word, and takes none of that word's time.
pub fn add(words: [TimedWord]) -> List<TimedWord> {
  claim untimed(result) == labelled(untimed(words))

  // The meeting begins as if nobody named had been speaking, so an unnamed opening has no label.
  var shown = List<TimedWord>(), speaker: Speaker = Frozen.of("")
  for at, timed in words {
    invariant if at == 0 { speaker.is_empty() } else { speaker == words[at - 1].word.speaker }

    if timed.word.speaker == speaker {
      shown.push(timed)
      continue
    }

    speaker = timed.word.speaker
    shown.append(label_of(speaker)
      .map(word => TimedWord { word, start: timed.start, end: timed.start }))
    shown.push(TimedWord { ..timed, word: Word { ..timed.word, is_attached: false } })
  }

  shown
}

fn label_of(speaker: Speaker) -> List<Word> {
  claim every word in result { word.is_label and word.speaker == speaker }

  splitting.split_label(speaker, if speaker.is_empty() { "(unnamed):" } else { "{speaker}:" })
}

// Each turn begins with its speaker's label and a space, unless it's the first and has no name.
pub spec fn labelled(words: [Word]) -> [Word] {
  last = words.last() else return []
  before = words[..words.size - 1]
  has_label = match before.last() {
    some(previous) => previous.speaker != last.speaker
    none => not last.speaker.is_empty()
  }

  labelled(before)
    + if has_label {
      label_of(last.speaker) + [Word { ..last, is_attached: false }]
    } else {
      [last]
    }
}

// The words that aren't labels are the words that were said, in order, under the same speakers.
pub spec fn keeps_the_speech(shown: [Word], said: [Word]) -> Bool {
  shown.filter(word => not word.is_label).map(word => (word.speaker, word.text))
    == said.map(word => (word.speaker, word.text))
}

// A label always leads on to words of the person that it names.
pub spec fn names_who_follows(shown: [Word]) -> Bool {
  every at, word in shown {
    not word.is_label or (at + 1 < shown.size and shown[at + 1].speaker == word.speaker)
  }
}

pub proof fn labels_do_no_harm(said: [Word]) {
  require every word in said { not word.is_label }
  claim keeps_the_speech(labelled(said), said) and names_who_follows(labelled(said))

  if not said.is_empty() { labels_do_no_harm(said[..said.size - 1]) }
}
