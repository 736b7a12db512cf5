// Lists the revisions, so that a reader can check that none was a real phrase.

import /speech { Cue, Millis, Speaker, Word }
import ./overlap { Reach, TrimmedCue, said_by }

// A cue that took back the last words of its speaker's cue before.
pub data Revision {
  speaker: Text,
  start_ms: Millis,   // The later cue's start.
  withdrawn: Text,    // As the earlier cue shows them.
  replacement: Text,  // The speaker's words after the match, as the later cue shows them.
}

// Quotes the source, so it takes the cues as they are before `corrections.apply`.
pub fn list_revisions(cues: [TrimmedCue]) -> List<Revision> {
  claim every speaker: Speaker {
    listed(result, speaker) == cues.flat_map(cue => quoted(cue, speaker))
  }

  cues.flat_map(revisions_in)
}

// The time and the two texts of each of a speaker's revisions.
pub spec fn listed(revisions: [Revision], speaker: Speaker) -> [(Int, [u8], [u8])] {
  revisions
    .filter(each => each.speaker == speaker)
    .map(each => (each.start_ms, each.withdrawn.bytes, each.replacement.bytes))
}

spec fn quoted(cue: TrimmedCue, speaker: Speaker) -> [(Int, [u8], [u8])] {
  withdrawn = cue.withdrawn.get(speaker) else return []
  [(cue.start, speech.joined(withdrawn), speech.joined(said_by(cue.words, speaker)))]
}

fn revisions_in(cue: TrimmedCue) -> List<Revision> {
  claim every speaker: Speaker { listed(result, speaker) == quoted(cue, speaker) }

  if cue.withdrawn.is_empty() { return [] }

  voices = cue.words.group_by(word => word.speaker)
  var revisions = List<Revision>()
  for speaker, words in cue.withdrawn {
    invariant every other: Speaker {
      listed(revisions, other) == if _rest.has(other) { [] } else { quoted(cue, other) }
    }

    own = voices.get(speaker) else []
    prove own == said_by(cue.words, speaker)
    revisions.push(Revision {
      speaker,
      start_ms: cue.start,
      withdrawn: speech.join_words(words),
      replacement: speech.join_words(own),
    })
  }

  revisions
}

// What has to be listed for a speaker in the cues before `until`, in the form that `listed` has.
pub spec fn revisions_of(
  cues: [Cue],
  until: Int,
  speaker: Speaker,
  reach: Reach,
) -> [(Int, [u8], [u8])] {
  decreases until

  at = until - 1
  cue = cues.get(at) else return []
  withdrawn = overlap.withdrawn_words(cues, at, speaker, reach)
  replacement = said_by(cue.words, speaker)[overlap.repeated_count(cues, at, speaker, reach)..]
  revisions_of(cues, at, speaker, reach)
    + if withdrawn.is_empty() {
      []
    } else {
      [(cue.start, speech.joined(withdrawn), speech.joined(replacement))]
    }
}

pub proof fn quotes_the_source(cues: [Cue], trimmed: [TrimmedCue], speaker: Speaker, reach: Reach) {
  require every at, cue in trimmed { overlap.is_trimmed(cues, at, cue, reach) }
  claim trimmed.flat_map(cue => quoted(cue, speaker))
    == revisions_of(cues, trimmed.size, speaker, reach)

  if trimmed.last() is some(cue) {
    at = trimmed.size - 1
    quotes_the_source(cues, trimmed[..at], speaker, reach)
    own_remaining(cues[at].words, cue.dropped, speaker)
  }
}

proof fn own_remaining(words: [Word], dropped: Map<Speaker, Size>, speaker: Speaker) {
  spec own = said_by(words, speaker)
  claim said_by(overlap.remaining(words, dropped), speaker)
    == own[min(dropped.get(speaker) else 0, own.size)..]
}
