// Whole files in which someone else's cue comes between two of a speaker's, which may still adjoin.

import /captions { Options }
import ./helpers/blocks { Block, clean, transcript }

fn interrupted_at(end: Int) -> List<Block> {
  [
    (0, end, "<v Ann>we should ship"),
    (1000, 1500, "<v Bob>Right."),
    (2000, 4000, "<v Ann>we should ship on Friday"),
  ]
}

test "a speaker's cues adjoin around someone else's, across a gap of up to 100 ms" {
  cleaned = clean(interrupted_at(each(1999, 1900)))
  expect transcript(cleaned) == "Ann: we should ship | Bob: Right. | Ann: on Friday"
  expect cleaned.dropped_words == 3
}

test "they don't adjoin if the gap is over 100 ms, or over the caller's limit" {
  (end, max_gap_ms) = each((1899, 500), (1999, 0))
  cleaned = clean(interrupted_at(end), Options { max_gap_ms })
  expect transcript(cleaned) == "Ann: we should ship | Bob: Right. | Ann: we should ship on Friday"
  expect cleaned.dropped_words == 0
}

test "an answer that's given again after a quick question is kept" {
  cleaned = clean([(0, 500, "<v Ann>Yes."), (500, 800, "<v Bob>Sure?"), (800, 1300, "<v Ann>Yes.")])
  expect transcript(cleaned) == "Ann: Yes. | Bob: Sure? | Ann: Yes."
  expect cleaned.dropped_words == 0
}
