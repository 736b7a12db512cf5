// Rewrites each cue's new words as later cues corrected them.
//
// A correction can reach back through any number of cues that repeated a word. So this works from
// the last cue to the first, and each of a speaker's cues hands its repeats to the one before.

import /speech { Cue, Speaker, Word }
import ./overlap { TrimmedCue }

// Gives each word its last spelling. `trimmed` is what `overlap.remove` made of the cues.
pub fn apply(cues: [Cue], edit trimmed: List<TrimmedCue>) {
  require trimmed.size == cues.size

  var sequels = Map<Speaker, Sequel>()
  for at in reverse 0..cues.size { trimmed[at] = correct(cues[at], trimmed[at], edit sequels) }
}

// What later cues make of a speaker's words in one cue: `texts` stand for the last `replaced`.
type Sequel { replaced: Size, texts: List<Text> }

// Corrects one cue, and records it as the sequel to its speakers' cues before it.
fn correct(source: Cue, cue: TrimmedCue, edit sequels: Map<Speaker, Sequel>) -> TrimmedCue {
  var spellings = Map<Speaker, List<Text>>()
  for speaker, words in source.words.group_by(word => word.speaker) {
    var texts = words.map(word => word.text)
    if sequels.get(speaker) is some(sequel) {
      texts.truncate(texts.size - sequel.replaced)
      texts.extend(sequel.texts)
    }

    repeated = cue.dropped.get(speaker) else 0
    spellings[speaker] = texts.split_off(repeated)
    sequels[speaker] = Sequel { replaced: repeated, texts }
  }

  TrimmedCue { ..cue, words: respell(cue.words, spellings) }
}

// Gives each speaker's words their spellings, in order. A word keeps its own spacing, since a cue
// that begins with it can't say whether it's attached to the one before.
fn respell(words: [Word], spellings: Map<Speaker, List<Text>>) -> List<Word> {
  var respelled = List<Word>(), seen = Map<Speaker, Int>()
  for word in words {
    texts = spellings.get(word.speaker) else panic("everyone in the cue has spellings")
    respelled.push(Word { ..word, text: texts[seen.get(word.speaker) else 0] })
    seen.increment(word.speaker)
  }

  respelled
}
