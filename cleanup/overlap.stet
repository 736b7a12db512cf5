// Removes the words that a rolling cue repeats from the one before it.
//
// Each speaker in a cue is matched separately, against all that their last cue showed of them.
// But once a cue has scrolled, the words below the part that moved up are new, whoever says them.
// Where nothing matches, the cue may be a revision, which matches once a few words are withdrawn.

part overlap_rules

import /speech { Cue, Millis, Speaker, Word }
import /text/invisible { visible }
import ./revision
import ./seam
import ./spelling

// How far back a cue reaches: across what gap, and past how many of a speaker's last words.
pub data Reach { max_gap: Millis, max_revised: Int }

// If so, words may be withdrawn, and each has its last spelling. The specifications test
// `max_revised` for themselves, so that they check this too.
pub fn Reach.follows_corrections(self) -> Bool { @max_revised != 0 }

// A cue with only its new words.
pub data TrimmedCue {
  start: Millis,
  end: Millis,
  words: List<Word>,
  dropped: Map<Speaker, Size>,          // How many of each speaker's first words are gone.
  withdrawn: Map<Speaker, List<Word>>,  // What it takes off the end of each one's latest cue.
}

pub fn remove(cues: [Cue], reach: Reach) -> List<TrimmedCue> {
  claim result.size == cues.size
  claim every at, cue in result { is_trimmed(cues, at, cue, reach) }
  claim every at, cue in result { drops_only_overlap(cues, at, cue.dropped, reach) }

  // All of the overlap is dropped, so the words that are kept are fixed by the cues and the reach.
  claim result.flat_map(cue => cue.words) == kept_words(cues, reach)

  var trimmed = List<TrimmedCue>(), latest = Map<Speaker, Appearance>()
  for at in 0..cues.size {
    invariant trimmed.size == at and is_history(latest, cues, at)

    trimmed.push(trim(cues, at, latest, reach))
    record_latest(edit latest, cues, at)
  }

  trimmed
}

// What one cue shows of one speaker.
type Appearance { cue: Size, words: List<Word> }

// Matches each speaker in a cue against their latest, and takes out the words that they repeat.
fn trim(cues: [Cue], at: Size, latest: Map<Speaker, Appearance>, reach: Reach) -> TrimmedCue {
  require at < cues.size
  proved require is_history(latest, cues, at)
  claim is_trimmed(cues, at, result, reach)
  claim drops_only_overlap(cues, at, result.dropped, reach)
  claim result.words == new_words(cues, at, cues[at].words, reach)

  cue = cues[at]
  var dropped = Map<Speaker, Size>(), withdrawn = Map<Speaker, List<Word>>()
  scrolled = scrolled_size(cues, at)
  max_revised = if scrolled > 0 { 0 } else { reach.max_revised }
  top = if scrolled > 0 { cue.words[..scrolled] } else { cue.words[..] }
  repeatable = top.group_by(word => word.speaker)
  for speaker, words in repeatable {
    invariant every other: Speaker {
      (dropped.get(other) else 0)
        == if _rest.has(other) { 0 } else { repeated_count(cues, at, other, reach) }
    }

    invariant every other: Speaker {
      (withdrawn.get(other) else [])
        == if _rest.has(other) { [] } else { withdrawn_words(cues, at, other, reach) }
    }

    if latest.get(speaker) is some(last) and adjoins(cues, last.cue, at, reach.max_gap) {
      prove last.words == adjoining_words(cues, at, speaker, reach.max_gap)
      found = find_match(last.words, words, max_revised)
      prove repeats_end(cues, last.cue, at, speaker, found.repeated, reach)
      if found.repeated > 0 { dropped[speaker] = found.repeated }
      if found.withdrawn > 0 { withdrawn[speaker] = last.words.last_items(found.withdrawn) }
    }
  }

  proof remaining_are_new(cues, at, cue.words, dropped, reach)
  words = without_first(cue.words, dropped)
  TrimmedCue { start: cue.start, end: cue.end, words, dropped, withdrawn }
}

// Records a cue as the latest of everyone who speaks in it.
fn record_latest(edit latest: Map<Speaker, Appearance>, cues: [Cue], at: Size) {
  require at < cues.size
  proved require is_history(latest, cues, at)
  claim is_history(latest, cues, at + 1)

  voices = cues[at].words.group_by(word => word.speaker)
  for speaker, words in voices {
    invariant every other: Speaker {
      is_up_to_date(latest, cues, if _rest.has(other) { at } else { at + 1 }, other)
    }

    latest[speaker] = Appearance { cue: at, words }
  }
}

// A cue has scrolled if it begins with the end of the one before, speakers and all. So when
// "Yes." "Sure?" becomes "Sure?" "Yes.", the first answer has left the screen, and this one is new.
fn scrolled_size(cues: [Cue], at: Size) -> Size {
  require at < cues.size
  claim result == scrolled_count(cues, at) and result <= cues[at].words.size

  if at == 0 { return 0 }

  seam.longest(cues[at - 1].words.map(voiced_key), cues[at].words.map(voiced_key))
}

fn voiced_key(word: Word) -> (Speaker, Text) { (word.speaker, spelling.match_key(word.text)) }

// If another cue came in between, the speaker's words may only have flickered off the screen.
// Otherwise the second answer in a quick "Yes." "Sure?" "Yes." would be taken for overlap.
const longest_flicker: Millis = 100

fn adjoins(cues: [Cue], earlier: Size, later: Size, max_gap: Millis) -> Bool {
  gap = cues[later].start - cues[earlier].end
  if later - earlier == 1 { gap <= max_gap } else { gap <= min(max_gap, longest_flicker) }
}

// How a speaker's later words carry on from their earlier ones. Once the last `withdrawn` of those
// are off, they end with the first `repeated` of the later.
type Match { repeated: Size, withdrawn: Size = 0 }

// A revision is only looked for if nothing is repeated without one.
fn find_match(earlier: [Word], later: [Word], max_revised: Int) -> Match {
  spec kept = earlier[..earlier.size - result.withdrawn]
  claim result.withdrawn
    == if matched_count(earlier, later) > 0 {
      0
    } else {
      revision.fewest_withdrawn(earlier, later, max_revised)
    }

  claim result.repeated == matched_count(kept, later)
  claim seam.overlaps(
    kept.map(word => spelling.match_key(word.text)),
    later.map(word => spelling.match_key(word.text)),
    result.repeated,
  )

  repeated = overlap_size(earlier, later)
  if repeated == 0 and revision.find(earlier, later, max_revised) is some(withdrawn) {
    return Match { repeated: overlap_size(earlier[..earlier.size - withdrawn], later), withdrawn }
  }

  Match { repeated }
}

fn overlap_size(earlier: [Word], later: [Word]) -> Size {
  claim seam.overlaps(
    earlier.map(word => spelling.match_key(word.text)),
    later.map(word => spelling.match_key(word.text)),
    result,
  )
  claim result == matched_count(earlier, later)

  size = seam.longest(
    earlier.map(word => spelling.match_key(word.text)),
    later.map(word => spelling.match_key(word.text)),
  )
  if size == 1 and is_coincidence(earlier, later[0]) { 0 } else { size }
}

// "Did you say no?" and then "No, I said yes" is a new sentence that begins with the same word.
// But a cue of just "Okay." and then "Okay, so" is a recognizer changing its punctuation.
fn is_coincidence(earlier: [Word], first: Word) -> Bool {
  last = earlier[earlier.size - 1]
  earlier.size > 1 and last.ends_sentence() and visible(last.text) != visible(first.text)
}

fn without_first(words: [Word], dropped: Map<Speaker, Size>) -> List<Word> {
  claim result == remaining(words, dropped)

  var kept = List<Word>(), seen = Map<Speaker, Int>()
  for at, word in words {
    invariant every speaker: Speaker {
      (seen.get(speaker) else 0) == said_by(words[..at], speaker).size
    }

    if (seen.get(word.speaker) else 0) >= (dropped.get(word.speaker) else 0) { kept.push(word) }
    seen.increment(word.speaker)
  }

  kept
}
