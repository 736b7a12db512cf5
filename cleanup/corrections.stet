// Rewrites each cue's new words as later cues corrected them.
//
// A correction can reach back through any number of cues that repeated a word. So this works from
// the last cue to the first, and each of a speaker's cues hands its repeats to the one before.

part accounting

import /speech { Cue, Millis, Speaker, Word }
import ./overlap { Reach, TrimmedCue, repeated_count, said_by, speaks, withdrawn_words }
import ./spelling

// A cue's new words in their last spellings, as if no cue had shown a withdrawn word.
pub data CorrectedCue {
  start: Millis,
  end: Millis,
  words: List<Word>,

  // How many of each speaker's earlier words it keeps on screen. A repeat that's withdrawn later
  // doesn't count, so it gives no word more time. Nobody is listed with 0.
  standing_repeats: Map<Speaker, Size>,
}

// `trimmed` is what `overlap.remove` made of the cues.
pub fn apply(cues: [Cue], take trimmed: List<TrimmedCue>, reach: Reach) -> List<CorrectedCue> {
  require trimmed.size == cues.size
  proved require every at, cue in trimmed { overlap.is_trimmed(cues, at, cue, reach) }
  proved require trimmed.flat_map(cue => cue.words) == overlap.kept_words(cues, reach)
  claim result.flat_map(cue => cue.words) == written_words(cues, reach)

  if not reach.follows_corrections() { return uncorrected(trimmed) }

  var corrected = List<CorrectedCue>(), sequels = Map<Speaker, Sequel>()
  while trimmed.pop() is some(cue) {
    // All that the later cues do to a speaker's words is in that speaker's one sequel.
    invariant every speaker: Speaker { is_sequel(sequels, cues, trimmed.size, speaker, reach) }
    invariant trimmed.size + corrected.size == cues.size
    invariant every at, earlier in trimmed { overlap.is_trimmed(cues, at, earlier, reach) }
    invariant every back, later in corrected {
      is_corrected(cues, cues.size - 1 - back, later, reach)
    }

    decreases trimmed.size

    corrected.push(correct(cues, trimmed.size, cue, edit sequels, reach))
  }

  corrected.reverse()
  proof join_corrected(cues, corrected, reach)
  corrected
}

// With no corrections, every word is as it first came, and every repeat stands.
fn uncorrected(take trimmed: List<TrimmedCue>) -> List<CorrectedCue> {
  claim result.flat_map(cue => cue.words) == (old trimmed).flat_map(cue => cue.words)

  var corrected = List<CorrectedCue>()
  for cue in take trimmed {
    TrimmedCue { start, end, words, dropped, .. } = take cue
    corrected.push(CorrectedCue { start, end, words, standing_repeats: dropped })
  }

  corrected
}

// All the words that a reader is given, in order.
pub spec fn written_words(cues: [Cue], reach: Reach) -> [Word] {
  if reach.max_revised == 0 { return overlap.kept_words(cues, reach) }

  range_list(0, cues.size).flat_map(at => corrected_words(cues, at, cues[at].words, reach))
}

spec fn is_corrected(cues: [Cue], at: Int, cue: CorrectedCue, reach: Reach) -> Bool {
  0 <= at < cues.size and cue.words == corrected_words(cues, at, cues[at].words, reach)
}

// Those of `words` that are neither repeats nor withdrawn, in their last spellings, where `words`
// is the start of the cue at `at`.
spec fn corrected_words(cues: [Cue], at: Int, words: [Word], reach: Reach) -> [Word] {
  last = words.last() else return []
  before = words[..words.size - 1]
  rank = said_by(before, last.speaker).size
  texts = last_spellings(cues, at, last.speaker, reach)
  is_written = repeated_count(cues, at, last.speaker, reach) <= rank < texts.size
  corrected_words(cues, at, before, reach)
    + if is_written { [Word { ..last, text: texts[rank] }] } else { [] }
}

// How the last cue to show each of a speaker's words in a cue spells it. The list stops short at
// the first that's withdrawn.
spec fn last_spellings(cues: [Cue], at: Int, speaker: Speaker, reach: Reach) -> [Text] {
  decreases cues.size - at

  cue = cues.get(at) else return []
  texts = said_by(cue.words, speaker).map(word => word.text)
  next = next_cue(cues, at + 1, speaker)
  texts.first_items(max(0, texts.size - replaced_count(cues, next, speaker, reach)))
    + last_spellings(cues, next, speaker, reach)
      .first_items(repeated_count(cues, next, speaker, reach))
}

// How many of the last words of a speaker's cue before this one it repeats or withdraws.
spec fn replaced_count(cues: [Cue], at: Int, speaker: Speaker, reach: Reach) -> Int {
  repeated_count(cues, at, speaker, reach) + withdrawn_words(cues, at, speaker, reach).size
}

// The first cue from `from` on that has any of the speaker's words, or a place past the last.
spec fn next_cue(cues: [Cue], from: Int, speaker: Speaker) -> Int {
  decreases cues.size - from
  claim result >= from
  claim every at, cue in cues { not (0 <= from <= at < result and speaks(cue, speaker)) }

  cue = cues.get(from) else return from
  if speaks(cue, speaker) { from } else { next_cue(cues, from + 1, speaker) }
}

// What later cues make of a speaker's words in one cue: `texts` stand for the last `replaced`.
type Sequel { replaced: Size, texts: List<Text> }

// The map has what the cues from `from` on make of the speaker's last cue before them.
spec fn is_sequel(
  sequels: Map<Speaker, Sequel>,
  cues: [Cue],
  from: Int,
  speaker: Speaker,
  reach: Reach,
) -> Bool {
  next = next_cue(cues, from, speaker)
  sequel = sequels.get(speaker) else return next >= cues.size
  sequel.replaced == replaced_count(cues, next, speaker, reach)
    and sequel.texts == last_spellings(cues, next, speaker, reach)
      .first_items(repeated_count(cues, next, speaker, reach))
}

// Corrects one cue, and records it as the sequel to its speakers' cues before it.
fn correct(
  cues: [Cue],
  at: Size,
  cue: TrimmedCue,
  edit sequels: Map<Speaker, Sequel>,
  reach: Reach,
) -> CorrectedCue {
  proved require overlap.is_trimmed(cues, at, cue, reach)
  proved require every speaker: Speaker { is_sequel(sequels, cues, at + 1, speaker, reach) }
  claim every speaker: Speaker { is_sequel(sequels, cues, at, speaker, reach) }
  claim result.words == corrected_words(cues, at, cues[at].words, reach)

  var spellings = Map<Speaker, List<Text>>(), standing_repeats = Map<Speaker, Size>()
  voices = cues[at].words.group_by(word => word.speaker)
  prove every speaker: Speaker { voices.has(speaker) == speaks(cues[at], speaker) }
  for speaker, words in voices {
    invariant every other: Speaker {
      is_sequel(sequels, cues, if _rest.has(other) { at + 1 } else { at }, other, reach)
    }

    invariant every other: Speaker {
      _rest.has(other)
        or not speaks(cues[at], other)
        or has_spellings(spellings, cues, at, other, reach)
    }

    var texts = words.map(word => word.text)
    if sequels.get(speaker) is some(sequel) {
      texts.truncate(texts.size - sequel.replaced)
      texts.extend(sequel.texts)
    }

    prove texts == last_spellings(cues, at, speaker, reach)
    repeated = cue.dropped.get(speaker) else 0
    withdrawn = cue.withdrawn.get(speaker)?.size else 0

    // Some of the repeats may have been withdrawn since, along with all of the new words.
    spellings[speaker] = texts.split_off(min(repeated, texts.size))
    if not texts.is_empty() { standing_repeats[speaker] = texts.size }
    sequels[speaker] = Sequel { replaced: repeated + withdrawn, texts }
  }

  proof respelled_are_corrected(cues, at, cues[at].words, cue.dropped, spellings, reach)
  words = respell(cue.words, spellings)
  CorrectedCue { start: cue.start, end: cue.end, words, standing_repeats }
}

// Gives each speaker's words their spellings, in order. Those that are left over were withdrawn.
// A word keeps its own spacing, since a cue that begins with it can't say if it's attached.
fn respell(words: [Word], spellings: Map<Speaker, List<Text>>) -> List<Word> {
  claim result == with_spellings(words, spellings)

  var respelled = List<Word>(), seen = Map<Speaker, Int>()
  for at, word in words {
    invariant every speaker: Speaker {
      (seen.get(speaker) else 0) == said_by(words[..at], speaker).size
    }

    texts = spellings.get(word.speaker) else panic("everyone in the cue has spellings")
    if texts.get(seen.get(word.speaker) else 0) is some(text) {
      respelled.push(Word { ..word, text })
    }

    seen.increment(word.speaker)
  }

  respelled
}

spec fn with_spellings(words: [Word], spellings: Map<Speaker, List<Text>>) -> [Word] {
  last = words.last() else return []
  before = words[..words.size - 1]
  rank = said_by(before, last.speaker).size
  texts = spellings.get(last.speaker) else []
  with_spellings(before, spellings)
    + if rank < texts.size { [Word { ..last, text: texts[rank] }] } else { [] }
}

// The map has the last spellings of the speaker's new words in a cue.
spec fn has_spellings(
  spellings: Map<Speaker, List<Text>>,
  cues: [Cue],
  at: Int,
  speaker: Speaker,
  reach: Reach,
) -> Bool {
  texts = last_spellings(cues, at, speaker, reach)
  (spellings.get(speaker) else [])
    == texts[min(repeated_count(cues, at, speaker, reach), texts.size)..]
}

proof fn respelled_are_corrected(
  cues: [Cue],
  at: Int,
  words: [Word],
  dropped: Map<Speaker, Size>,
  spellings: Map<Speaker, List<Text>>,
  reach: Reach,
) {
  require overlap.drops_all_overlap(cues, at, dropped, reach)
  require every word in words { has_spellings(spellings, cues, at, word.speaker, reach) }
  claim with_spellings(overlap.remaining(words, dropped), spellings)
    == corrected_words(cues, at, words, reach)

  if words.last() is some(last) {
    before = words[..words.size - 1]
    respelled_are_corrected(cues, at, before, dropped, spellings, reach)
    remaining_size(before, dropped, last.speaker)
  }
}

proof fn remaining_size(words: [Word], dropped: Map<Speaker, Size>, speaker: Speaker) {
  claim said_by(overlap.remaining(words, dropped), speaker).size
    == max(0, said_by(words, speaker).size - (dropped.get(speaker) else 0))
}

proof fn join_corrected(cues: [Cue], corrected: [CorrectedCue], reach: Reach) {
  require corrected.size <= cues.size
  require every at, cue in corrected {
    cue.words == corrected_words(cues, at, cues[at].words, reach)
  }

  claim corrected.flat_map(cue => cue.words) == range_list(0, corrected.size)
    .flat_map(at => corrected_words(cues, at, cues[at].words, reach))

  if not corrected.is_empty() { join_corrected(cues, corrected[..corrected.size - 1], reach) }
}
