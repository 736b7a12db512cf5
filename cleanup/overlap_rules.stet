// What `remove` has to do, said slowly and plainly for the claims. None of this runs.
//
// It's kept apart from the code, however alike they look, so that one slip can't change both.

part of overlap

// `cue` is what `remove` makes of the cue at `at`.
pub spec fn is_trimmed(cues: [Cue], at: Int, cue: TrimmedCue, reach: Reach) -> Bool {
  0 <= at < cues.size
    and cue.start == cues[at].start
    and cue.words == remaining(cues[at].words, cue.dropped)
    and drops_all_overlap(cues, at, cue.dropped, reach)
    and finds_revisions(cues, at, cue.withdrawn, reach)
}

// All the words of a meeting that aren't overlap, in order.
pub spec fn kept_words(cues: [Cue], reach: Reach) -> [Word] {
  range_list(0, cues.size).flat_map(at => new_words(cues, at, cues[at].words, reach))
}

// Those of `words` that aren't overlap, where `words` is the start of the cue at `at`.
pub spec fn new_words(cues: [Cue], at: Int, words: [Word], reach: Reach) -> [Word] {
  last = words.last() else return []
  before = words[..words.size - 1]
  is_new = said_by(before, last.speaker).size >= repeated_count(cues, at, last.speaker, reach)
  new_words(cues, at, before, reach) + if is_new { [last] } else { [] }
}

proof fn remaining_are_new(
  cues: [Cue],
  at: Int,
  words: [Word],
  dropped: Map<Speaker, Size>,
  reach: Reach,
) {
  require drops_all_overlap(cues, at, dropped, reach)
  claim remaining(words, dropped) == new_words(cues, at, words, reach)
}

// The words that are left, in order, once each speaker's first few are dropped.
pub spec fn remaining(words: [Word], dropped: Map<Speaker, Size>) -> [Word] {
  last = words.last() else return []
  before = words[..words.size - 1]
  is_dropped = said_by(before, last.speaker).size < (dropped.get(last.speaker) else 0)
  remaining(before, dropped) + if is_dropped { [] } else { [last] }
}

pub spec fn said_by(words: [Word], speaker: Speaker) -> [Word] {
  words.filter(word => word.speaker == speaker)
}

spec fn drops_only_overlap(
  cues: [Cue],
  at: Int,
  dropped: Map<Speaker, Size>,
  reach: Reach,
) -> Bool {
  every speaker, count in dropped {
    any earlier in 0..at { repeats_end(cues, earlier, at, speaker, count, reach) }
  }
}

// A speaker's first `count` words in one cue are their last in their latest cue, which adjoins it,
// apart from any that it withdraws.
spec fn repeats_end(
  cues: [Cue],
  earlier: Int,
  at: Int,
  speaker: Speaker,
  count: Int,
  reach: Reach,
) -> Bool {
  if at >= cues.size or not is_latest(cues, earlier, at, speaker) { return false }

  before = said_by(cues[earlier].words, speaker)
  kept = before.size - withdrawn_words(cues, at, speaker, reach).size
  cues[at].start - cues[earlier].end <= allowed_gap(earlier, at, reach.max_gap)
    and kept >= 0
    and seam.overlaps(
      before[..kept].map(word => spelling.match_key(word.text)),
      said_by(cues[at].words, speaker).map(word => spelling.match_key(word.text)),
      count,
    )
}

// How far apart two of a speaker's cues may be, and still adjoin.
spec fn allowed_gap(earlier: Int, later: Int, max_gap: Int) -> Int {
  if earlier + 1 == later { max_gap } else { min(max_gap, 100) }
}

pub spec fn drops_all_overlap(
  cues: [Cue],
  at: Int,
  dropped: Map<Speaker, Size>,
  reach: Reach,
) -> Bool {
  every speaker: Speaker {
    (dropped.get(speaker) else 0) == repeated_count(cues, at, speaker, reach)
  }
}

pub spec fn finds_revisions(
  cues: [Cue],
  at: Int,
  withdrawn: Map<Speaker, List<Word>>,
  reach: Reach,
) -> Bool {
  every speaker: Speaker {
    (withdrawn.get(speaker) else []) == withdrawn_words(cues, at, speaker, reach)
  } and every _, words in withdrawn { not words.is_empty() }
}

// How many of a speaker's first words in a cue are overlap.
pub spec fn repeated_count(cues: [Cue], at: Int, speaker: Speaker, reach: Reach) -> Int {
  opaque  // Most proofs only compare this count, and needn't show that its calls return.

  claim 0 <= result <= if cues.get(at) is some(cue) { said_by(cue.words, speaker).size } else { 0 }
  claim result + withdrawn_words(cues, at, speaker, reach).size
    <= adjoining_words(cues, at, speaker, reach.max_gap).size

  cue = cues.get(at) else return 0
  before = adjoining_words(cues, at, speaker, reach.max_gap)
  if before.is_empty() { return 0 }

  kept = before.size - withdrawn_words(cues, at, speaker, reach).size
  scrolled = scrolled_count(cues, at)
  repeatable = if scrolled > 0 { cue.words[..scrolled] } else { cue.words }
  matched_count(before[..kept], said_by(repeatable, speaker))
}

// The words that a cue takes off the end of a speaker's latest.
pub spec fn withdrawn_words(cues: [Cue], at: Int, speaker: Speaker, reach: Reach) -> [Word] {
  opaque

  claim result.size <= adjoining_words(cues, at, speaker, reach.max_gap).size

  cue = cues.get(at) else return []
  before = adjoining_words(cues, at, speaker, reach.max_gap)
  now = said_by(cue.words, speaker)
  if before.is_empty() or now.is_empty() { return [] }
  if scrolled_count(cues, at) > 0 or matched_count(before, now) > 0 { return [] }

  before[before.size - revision.fewest_withdrawn(before, now, reach.max_revised)..]
}

// What a speaker's latest cue shows of them, or nothing unless the cue at `at` adjoins it.
pub spec fn adjoining_words(cues: [Cue], at: Int, speaker: Speaker, max_gap: Int) -> [Word] {
  cue = cues.get(at) else return []
  earlier = cues[..at].find_last_where(each => speaks(each, speaker)) else return []
  if cue.start > cues[earlier].end + allowed_gap(earlier, at, max_gap) { return [] }

  said_by(cues[earlier].words, speaker)
}

// How many of a cue's first words scrolled up from the one before.
spec fn scrolled_count(cues: [Cue], at: Int) -> Int {
  cue = cues.get(at) else return 0
  above = cues.get(at - 1) else return 0
  seam.longest_up_to(
    above.words.map(word => (word.speaker, spelling.match_key(word.text))),
    cue.words.map(word => (word.speaker, spelling.match_key(word.text))),
    cue.words.size,
  )
}

// The longest match, unless that's one word that ended a longer cue's sentence and was rewritten.
spec fn matched_count(earlier: [Word], later: [Word]) -> Int {
  size = seam.longest_up_to(
    earlier.map(word => spelling.match_key(word.text)),
    later.map(word => spelling.match_key(word.text)),
    later.size,
  )
  if size != 1 or earlier.size == 1 { return size }

  last = earlier[earlier.size - 1]
  is_rewritten = visible(last.text) != visible(later[0].text)
  if last.ends_sentence() and is_rewritten { 0 } else { 1 }
}

// Of the cues before `until`, `earlier` is the last that has any of the speaker's words.
spec fn is_latest(cues: [Cue], earlier: Int, until: Int, speaker: Speaker) -> Bool {
  0 <= earlier < until <= cues.size
    and speaks(cues[earlier], speaker)
    and every between in earlier + 1..until { not speaks(cues[between], speaker) }
}

pub spec fn speaks(cue: Cue, speaker: Speaker) -> Bool { said_by(cue.words, speaker).size > 0 }

// The map has the latest appearance of everyone who spoke in the cues before `until`.
spec fn is_history(latest: Map<Speaker, Appearance>, cues: [Cue], until: Int) -> Bool {
  every speaker: Speaker { is_up_to_date(latest, cues, until, speaker) }
}

spec fn is_up_to_date(
  latest: Map<Speaker, Appearance>,
  cues: [Cue],
  until: Int,
  speaker: Speaker,
) -> Bool {
  if latest.get(speaker) is some(last) {
    is_latest(cues, last.cue, until, speaker)
      and last.words == said_by(cues[last.cue].words, speaker)
  } else {
    every at, cue in cues { at >= until or not speaks(cue, speaker) }
  }
}
