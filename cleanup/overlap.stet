// Removes the words that a rolling cue repeats from the one before it.
//
// Each speaker in a cue is matched separately, against all that their last cue showed of them.

import unicode
import /speech { Cue, Millis, Speaker, Word }
import ./seam

// A cue with only its new words. `dropped` says how many of each speaker's first words are gone.
pub data TrimmedCue { start: Millis, end: Millis, words: List<Word>, dropped: Map<Speaker, Size> }

pub fn remove(cues: [Cue], max_gap: Millis) -> List<TrimmedCue> {
  claim result.size == cues.size
  claim every at, cue in result { cue.words == remaining(cues[at].words, cue.dropped) }
  claim every at, cue in result { drops_only_overlap(cues, at, cue.dropped, max_gap) }

  var trimmed = List<TrimmedCue>(), latest = Map<Speaker, Appearance>()
  for at, cue in cues {
    invariant trimmed.size == at and is_history(latest, cues, at)

    dropped = count_overlaps(cues, at, edit latest, max_gap)
    words = without_first(cue.words, dropped)
    trimmed.push(TrimmedCue { start: cue.start, end: cue.end, words, dropped })
  }

  trimmed
}

// The words that are left, in order, once each speaker's first few are dropped.
spec fn remaining(words: [Word], dropped: Map<Speaker, Size>) -> [Word] {
  last = words.last() else return []
  before = words[..words.size - 1]
  is_dropped = said_by(before, last.speaker).size < (dropped.get(last.speaker) else 0)
  remaining(before, dropped) + if is_dropped { [] } else { [last] }
}

spec fn said_by(words: [Word], speaker: Speaker) -> [Word] {
  words.filter(word => word.speaker == speaker)
}

spec fn drops_only_overlap(
  cues: [Cue],
  at: Int,
  dropped: Map<Speaker, Size>,
  max_gap: Int,
) -> Bool {
  every speaker, count in dropped {
    any earlier in 0..at { repeats_end(cues, earlier, at, speaker, count, max_gap) }
  }
}

// A speaker's first `count` words in one cue are their last in their latest cue, which adjoins it.
spec fn repeats_end(
  cues: [Cue],
  earlier: Int,
  at: Int,
  speaker: Speaker,
  count: Int,
  max_gap: Int,
) -> Bool {
  at < cues.size
    and is_latest(cues, earlier, at, speaker)
    and cues[at].start - cues[earlier].end <= (if earlier + 1 == at { max_gap } else { 0 })
    and seam.overlaps(
      said_by(cues[earlier].words, speaker).map(word => match_key(word.text)),
      said_by(cues[at].words, speaker).map(word => match_key(word.text)),
      count,
    )
}

// Of the cues before `until`, `earlier` is the last that has any of the speaker's words.
spec fn is_latest(cues: [Cue], earlier: Int, until: Int, speaker: Speaker) -> Bool {
  0 <= earlier < until <= cues.size
    and speaks(cues[earlier], speaker)
    and every between in earlier + 1..until { not speaks(cues[between], speaker) }
}

spec fn speaks(cue: Cue, speaker: Speaker) -> Bool { said_by(cue.words, speaker).size > 0 }

// What one cue shows of one speaker.
type Appearance { cue: Size, words: List<Word> }

spec fn is_history(latest: Map<Speaker, Appearance>, cues: [Cue], until: Int) -> Bool {
  every speaker, last in latest {
    is_latest(cues, last.cue, until, speaker)
      and last.words == said_by(cues[last.cue].words, speaker)
  }
}

// Counts the words that each speaker repeats in a cue, and records it as their latest.
fn count_overlaps(
  cues: [Cue],
  at: Size,
  edit latest: Map<Speaker, Appearance>,
  max_gap: Millis,
) -> Map<Speaker, Size> {
  require at < cues.size
  proved require is_history(latest, cues, at)
  claim is_history(latest, cues, at + 1)
  claim drops_only_overlap(cues, at, result, max_gap)

  var dropped = Map<Speaker, Size>()
  voices = cues[at].words.group_by(word => word.speaker)
  prove every speaker: Speaker { voices.has(speaker) == speaks(cues[at], speaker) }
  for speaker, words in voices {
    if latest.get(speaker) is some(last) and adjoins(cues, last.cue, at, max_gap) {
      count = overlap_size(last.words, words)
      if count > 0 { dropped[speaker] = count }
    }
  }

  for speaker, words in voices {
    invariant every other, last in latest {
      is_latest(cues, last.cue, if _rest.has(other) { at } else { at + 1 }, other)
        and last.words == said_by(cues[last.cue].words, other)
    }

    latest[speaker] = Appearance { cue: at, words }
  }

  dropped
}

// If another cue came in between, the speaker's words must never have left the screen. Otherwise
// the second answer in a quick "Yes." "Sure?" "Yes." would be taken for overlap.
fn adjoins(cues: [Cue], earlier: Size, later: Size, max_gap: Millis) -> Bool {
  gap = cues[later].start - cues[earlier].end
  if later - earlier == 1 { gap <= max_gap } else { gap <= 0 }
}

fn overlap_size(earlier: [Word], later: [Word]) -> Size {
  claim seam.overlaps(
    earlier.map(word => match_key(word.text)),
    later.map(word => match_key(word.text)),
    result,
  )

  size =
    seam.longest(earlier.map(word => match_key(word.text)), later.map(word => match_key(word.text)))
  if size == 1 and is_coincidence(earlier, later[0]) { 0 } else { size }
}

// "Did you say no?" and then "No, I said yes" is a new sentence that begins with the same word.
// But a cue of just "Okay." and then "Okay, so" is a recognizer changing its punctuation.
fn is_coincidence(earlier: [Word], first: Word) -> Bool {
  last = earlier[earlier.size - 1]
  earlier.size > 1 and last.ends_sentence() and last.text != first.text
}

// What's compared of a word. Recognizers revise case and punctuation as a sentence grows, so those
// don't count. Marks that change the meaning do, as in -5, .5, 5% and C#.
fn match_key(text: Str) -> Text {
  (_, opened) = unicode.split_prefix_where(text, c => speech.is_quote(c) or c is ('¿' | '¡'))
  (bare, _) = unicode.split_suffix_where(opened, is_closing_mark)
  unicode.name_key(if bare.is_empty() { text } else { bare }).replace("’", "'")
}

fn is_closing_mark(c: Char) -> Bool {
  speech.is_quote(c) or speech.is_stop(c) or c is (',' | ';' | ':' | '，' | '、' | '،')
}

fn without_first(words: [Word], dropped: Map<Speaker, Size>) -> List<Word> {
  claim result == remaining(words, dropped)

  var kept = List<Word>(), seen = Map<Speaker, Int>()
  for at, word in words {
    invariant every speaker: Speaker {
      (seen.get(speaker) else 0) == said_by(words[..at], speaker).size
    }

    if (seen.get(word.speaker) else 0) >= (dropped.get(word.speaker) else 0) { kept.push(word) }
    seen.increment(word.speaker)
  }

  kept
}
