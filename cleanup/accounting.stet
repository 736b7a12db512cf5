// What must never happen to a reader's words, whatever counts as a revision. These are laws about
// the words that `clean` is proved to write, drop and list.

part of corrections

// Each of a speaker's words is written, dropped as a repeat or withdrawn, and only one of these.
pub proof fn no_word_vanishes(cues: [Cue], speaker: Speaker, reach: Reach) {
  claim said_by(written_words(cues, reach), speaker).size
      + range_list(0, cues.size).sum(at => repeated_count(cues, at, speaker, reach))
      + range_list(0, cues.size).sum(at => withdrawn_words(cues, at, speaker, reach).size)
    == range_list(0, cues.size).sum(at => said_by(cues[at].words, speaker).size)

  if reach.max_revised == 0 {
    kept_add_up(cues, cues.size, speaker, reach)
  } else {
    corrected_add_up(cues, 0, speaker, reach)
  }
}

// Only the last words of the adjoining cue are withdrawn, within the limit, and no sentence's end.
pub proof fn little_is_withdrawn(cues: [Cue], at: Int, speaker: Speaker, reach: Reach) {
  spec withdrawn = withdrawn_words(cues, at, speaker, reach)
  spec before = overlap.adjoining_words(cues, at, speaker, reach.max_gap)
  claim withdrawn == before[before.size - withdrawn.size..]
  claim withdrawn.size <= max(0, reach.max_revised)
  claim every word in withdrawn { not word.ends_sentence() }
}

// A later cue can change how a word is spelled, but never which word it is.
pub proof fn spelling_keeps_the_word(cues: [Cue], at: Int, speaker: Speaker, i: Int, reach: Reach) {
  require 0 <= at < cues.size, speaks(cues[at], speaker)
  require 0 <= i < last_spellings(cues, at, speaker, reach).size
  require every cue in cues {
    every word in cue.words { spelling.match_key(word.text) returns _ }
  }

  decreases cues.size - at

  spec own = said_by(cues[at].words, speaker)
  spec text = last_spellings(cues, at, speaker, reach)[i]
  claim i < own.size and text.size <= Size.max_items()
  claim spelling.match_key(text) == spelling.match_key(own[i].text)

  spec next = next_cue(cues, at + 1, speaker)
  spec first_repeated = own.size - replaced_count(cues, next, speaker, reach)
  next_adjoins_this(cues, at, speaker, reach.max_gap)
  if i >= first_repeated {
    prove spelling.match_key(said_by(cues[next].words, speaker)[i - first_repeated].text) returns _
    spelling_keeps_the_word(cues, next, speaker, i - first_repeated, reach)
    repeat_matches(cues, next, speaker, i - first_repeated, reach)
  }
}

proof fn repeat_matches(cues: [Cue], at: Int, speaker: Speaker, i: Int, reach: Reach) {
  require 0 <= at < cues.size, 0 <= i < repeated_count(cues, at, speaker, reach)

  spec before = overlap.adjoining_words(cues, at, speaker, reach.max_gap)
  spec first = before.size - replaced_count(cues, at, speaker, reach)
  claim spelling.match_key(said_by(cues[at].words, speaker)[i].text)
    == spelling.match_key(before[first + i].text)
}

proof fn kept_add_up(cues: [Cue], until: Int, speaker: Speaker, reach: Reach) {
  require 0 <= until <= cues.size, reach.max_revised == 0
  decreases until
  claim said_by(
    range_list(0, until).flat_map(at => overlap.new_words(cues, at, cues[at].words, reach)),
    speaker,
  ).size
      + range_list(0, until).sum(at => repeated_count(cues, at, speaker, reach))
      + range_list(0, until).sum(at => withdrawn_words(cues, at, speaker, reach).size)
    == range_list(0, until).sum(at => said_by(cues[at].words, speaker).size)

  if until > 0 {
    kept_add_up(cues, until - 1, speaker, reach)
    new_size(cues, until - 1, cues[until - 1].words, speaker, reach)
    little_is_withdrawn(cues, until - 1, speaker, reach)
  }
}

proof fn new_size(cues: [Cue], at: Int, words: [Word], speaker: Speaker, reach: Reach) {
  claim said_by(overlap.new_words(cues, at, words, reach), speaker).size
    == max(0, said_by(words, speaker).size - repeated_count(cues, at, speaker, reach))
}

// How many words the cues from `from` on end up withdrawing from those before them.
spec fn taken_from_earlier(cues: [Cue], from: Int, speaker: Speaker, reach: Reach) -> Int {
  next = next_cue(cues, from, speaker)
  replaced_count(cues, next, speaker, reach) - min(
    repeated_count(cues, next, speaker, reach),
    last_spellings(cues, next, speaker, reach).size,
  )
}

proof fn corrected_add_up(cues: [Cue], from: Int, speaker: Speaker, reach: Reach) {
  require 0 <= from <= cues.size
  decreases cues.size - from
  claim said_by(
    range_list(from, cues.size).flat_map(at => corrected_words(cues, at, cues[at].words, reach)),
    speaker,
  ).size
      + range_list(from, cues.size).sum(at => repeated_count(cues, at, speaker, reach))
      + range_list(from, cues.size).sum(at => withdrawn_words(cues, at, speaker, reach).size)
    == range_list(from, cues.size).sum(at => said_by(cues[at].words, speaker).size)
      + taken_from_earlier(cues, from, speaker, reach)

  if from < cues.size {
    corrected_add_up(cues, from + 1, speaker, reach)
    one_cue_adds_up(cues, from, speaker, reach)
    prove range_list(from, cues.size) == [from] + range_list(from + 1, cues.size)
  }
}

proof fn one_cue_adds_up(cues: [Cue], at: Int, speaker: Speaker, reach: Reach) {
  require 0 <= at < cues.size
  claim said_by(corrected_words(cues, at, cues[at].words, reach), speaker).size
      + replaced_count(cues, at, speaker, reach)
      + taken_from_earlier(cues, at + 1, speaker, reach)
    == said_by(cues[at].words, speaker).size + taken_from_earlier(cues, at, speaker, reach)

  corrected_size(cues, at, cues[at].words, speaker, reach)
}

proof fn corrected_size(cues: [Cue], at: Int, words: [Word], speaker: Speaker, reach: Reach) {
  spec standing = min(said_by(words, speaker).size, last_spellings(cues, at, speaker, reach).size)
  claim said_by(corrected_words(cues, at, words, reach), speaker).size
    == max(0, standing - repeated_count(cues, at, speaker, reach))
}

proof fn next_adjoins_this(cues: [Cue], at: Int, speaker: Speaker, max_gap: Int) {
  require 0 <= at < cues.size, speaks(cues[at], speaker)

  spec before = overlap.adjoining_words(cues, next_cue(cues, at + 1, speaker), speaker, max_gap)
  claim before.is_empty() or before == said_by(cues[at].words, speaker)
}
