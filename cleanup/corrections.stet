// Rewrites each cue's new words as later cues corrected them, and lists the revisions.
//
// A correction can reach back through any number of cues that repeated a word. So this works from
// the last cue to the first, and each of a speaker's cues hands its repeats to the one before.

import /speech { Cue, Millis, Speaker, Word }
import ./overlap { TrimmedCue }

// A cue that took back the last words of its speaker's cue before.
pub data Revision {
  speaker: Text,
  start_ms: Millis,   // The later cue's start.
  withdrawn: Text,    // As the earlier cue shows them.
  replacement: Text,  // The speaker's words after the match, as the later cue shows them.
}

// Quotes the source, so it takes the cues as they are before `apply`.
pub fn list_revisions(cues: [TrimmedCue]) -> List<Revision> {
  cues.flat_map(cue => revisions_in(cue))
}

fn revisions_in(cue: TrimmedCue) -> List<Revision> {
  if cue.withdrawn.is_empty() { return [] }

  voices = cue.words.group_by(word => word.speaker)
  cue.withdrawn.map((speaker, words) => Revision {
    speaker,
    start_ms: cue.start,
    withdrawn: speech.join_words(words),
    replacement: if voices.get(speaker) is some(own) { speech.join_words(own) } else { "" },
  })
}

// Gives each word its last spelling, and leaves the cues as if none had shown a withdrawn word,
// even as a repeat. `trimmed` is what `overlap.remove` made of the cues.
pub fn apply(cues: [Cue], edit trimmed: List<TrimmedCue>) {
  require trimmed.size == cues.size

  var sequels = Map<Speaker, Sequel>()
  for at in reverse 0..cues.size { trimmed[at] = correct(cues[at], trimmed[at], edit sequels) }
}

// What later cues make of a speaker's words in one cue: `texts` stand for the last `replaced`.
type Sequel { replaced: Size, texts: List<Text> }

// Corrects one cue, and records it as the sequel to its speakers' cues before it.
fn correct(source: Cue, cue: TrimmedCue, edit sequels: Map<Speaker, Sequel>) -> TrimmedCue {
  var spellings = Map<Speaker, List<Text>>(), dropped = Map<Speaker, Size>()
  for speaker, words in source.words.group_by(word => word.speaker) {
    var texts = words.map(word => word.text)
    if sequels.get(speaker) is some(sequel) {
      texts.truncate(texts.size - sequel.replaced)
      texts.extend(sequel.texts)
    }

    repeated = cue.dropped.get(speaker) else 0
    withdrawn = cue.withdrawn.get(speaker)?.size else 0

    // Some of the repeats may have been withdrawn since, along with all of the new words.
    spellings[speaker] = texts.split_off(min(repeated, texts.size))
    if not texts.is_empty() { dropped[speaker] = texts.size }
    sequels[speaker] = Sequel { replaced: repeated + withdrawn, texts }
  }

  TrimmedCue { ..cue, words: respell(cue.words, spellings), dropped }
}

// Gives each speaker's words their spellings, in order. Those that are left over were withdrawn.
// A word keeps its own spacing, since a cue that begins with it can't say if it's attached.
fn respell(words: [Word], spellings: Map<Speaker, List<Text>>) -> List<Word> {
  var respelled = List<Word>(), seen = Map<Speaker, Int>()
  for word in words {
    texts = spellings.get(word.speaker) else panic("everyone in the cue has spellings")
    if texts.get(seen.get(word.speaker) else 0) is some(text) {
      respelled.push(Word { ..word, text })
    }

    seen.increment(word.speaker)
  }

  respelled
}
