// Shorthand that the tests of each step share.

import /speech { Cue }
import /webvtt/cue_text

pub fn cue(start: Int, end: Int, text: Str) -> Cue {
  Cue { start, end, words: cue_text.parse(text) }
}
