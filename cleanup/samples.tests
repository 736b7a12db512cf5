// Shorthand that the tests of each step share.

import /speech { Cue }
import /webvtt/cue_text
import ./corrections { CorrectedCue }
import ./overlap { Reach }

pub const default_reach = Reach { max_gap: 500, max_revised: 0 }

pub fn cue(start: Int, end: Int, text: Str) -> Cue {
  Cue { start, end, words: cue_text.parse(text) }
}

// What the steps after the corrections are given, under the default options.
pub fn corrected(cues: [Cue]) -> List<CorrectedCue> {
  corrections.apply(cues, overlap.remove(cues, default_reach), default_reach)
}
