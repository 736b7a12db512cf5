// Shorthand that the tests of each step share.

import /speech { Cue }
import /webvtt/cue_text
import ./overlap { Reach }

pub const default_reach = Reach { max_gap: 500, max_revised: 0 }

pub fn cue(start: Int, end: Int, text: Str) -> Cue {
  Cue { start, end, words: cue_text.parse(text) }
}
