// Whole files in which the recognizer changes its mind, and what each has to give.

import /captions { Options }
import ./blocks { Block, clean, transcript, written }

const following = Options { max_revised_words: 3 }

// Two cues of Ann's, of two seconds each.
fn ann(earlier: Str, later: Str) -> List<Block> {
  [(0, 2000, "<v Ann>{earlier}"), (2000, 4000, "<v Ann>{later}")]
}

test "punctuation that arrives late is written, but only if corrections are followed" {
  blocks = ann("can we ship", "Can we ship? Not yet.")
  cleaned = clean(blocks, following)
  expect written(cleaned) == [(0, 4000, "<v Ann>Can we ship? Not yet.")]
  expect cleaned.dropped_words == 3
  expect transcript(clean(blocks)) == "Ann: can we ship Not yet."
}

test "lines and reading speed go by the last spelling" {
  blocks = ann("can we ship", "Can we ship? Not yet.")
  expect written(clean(blocks, Options { ..following, max_line_length: 11, max_lines: 1 }))[0].2
    == "<v Ann>Can we"

  slow = Options { max_chars_per_second: 5 }
  expect clean(blocks, slow).fast_passages.is_empty()
  expect clean(blocks, Options { ..slow, max_revised_words: 3 }).fast_passages.size == 1
}

test "a spelling reaches back through every cue that repeated the word" {
  blocks = ann("so can we", "Can we, ship") + [(4000, 5000, "<v Ann>WE ship?")]
  expect transcript(clean(blocks, following)) == "Ann: so Can WE ship?"
}

test "a respelled word keeps its place and its time" {
  blocks: List<Block> = [
    (0, 2000, "<v Ann>can we"),
    (1000, 1500, "<v Bob>we"),
    (2000, 4000, "<v Ann>Can we? No."),
  ]
  expect written(clean(blocks, following))
    == [(0, 2000, "<v Ann>Can we?"), (1000, 1500, "<v Bob>we"), (2000, 4000, "<v Ann>No.")]
}

test "a respelled word keeps its spacing" {
  expect transcript(clean(ann("今日の会議", "会議、始めます"), following))
    == "Ann: 今日の会議、始めます"
  expect transcript(clean(ann("你好 我们", "你好，我们"), following)) == "Ann: 你好， 我们"
}
