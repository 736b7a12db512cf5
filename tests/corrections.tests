// Whole files in which the recognizer changes its mind, and what each has to give.

import /captions { Options }
import ./helpers/blocks { Block, clean, expect_turn, from_ann, listed, transcript, written }

const following = Options { max_revised_words: 3 }

test "a revised word gives way to its correction" {
  cleaned = clean(from_ann(["we should shift", "we should ship on Friday"]), following)
  expect written(cleaned) == [(0, 4000, "<v Ann>we should ship on Friday")]
  expect cleaned.dropped_words == 2
  expect listed(cleaned) == [("Ann", 2000, "shift", "ship on Friday")]
}

test "both versions are kept by default, or if the cues don't adjoin" {
  (start, options) = each((2000, Options {}), (2501, following))
  cleaned = clean(
    [(0, 2000, "<v Ann>we should shift"), (start, 4000, "<v Ann>we should ship on Friday")],
    options,
  )
  expect transcript(cleaned) == "Ann: we should shift we should ship on Friday"
  expect cleaned.dropped_words == 0
  expect cleaned.revisions.is_empty()
}

const misheard: List<Block> = [
  (0, 1000, "<v Ann>it is hard to wreck"),
  (1000, 2000, "<v Ann>is hard to wreck a nice"),
  (2000, 4000, "<v Ann>hard to recognize speech"),
]

test "words are withdrawn even if several cues showed them" {
  cleaned = clean(misheard, following)
  expect written(cleaned) == [(0, 4000, "<v Ann>it is hard to recognize speech")]
  expect cleaned.dropped_words == 6
  expect listed(cleaned) == [("Ann", 2000, "wreck a nice", "recognize speech")]
}

test "no more words are withdrawn than the option allows" {
  cleaned = clean(misheard, Options { max_revised_words: 2 })
  expect transcript(cleaned) == "Ann: it is hard to wreck a nice hard to recognize speech"
  expect cleaned.dropped_words == 4
  expect cleaned.revisions.is_empty()
}

test "a finished sentence, or a match of one word, is no revision" {
  (earlier, later) = each(
    ("We can ship.", "We can wait."),
    ("We can ship. So", "We can wait."),
    ("we shoot", "we should go"),
  )
  cleaned = clean(from_ann([earlier, later]), following)
  expect transcript(cleaned) == "Ann: {earlier} {later}"
  expect cleaned.dropped_words == 0
  expect cleaned.revisions.is_empty()
}

test "whether a word ends a sentence goes by the earlier cue, and no older one" {
  blocks = from_ann(["we can ship.", "we can ship"]) + [(4000, 5000, "<v Ann>we can wait")]
  expect transcript(clean(blocks, following)) == "Ann: we can wait"
}

test "one word of overlap rules out a revision" {
  cleaned = clean(from_ann(["the cat and the", "the cat and a dog"]), following)
  expect transcript(cleaned) == "Ann: the cat and the cat and a dog"
}

test "the fewest words are withdrawn" {
  cleaned = clean(from_ann(["go on go on uh", "go on please"]), following)
  expect transcript(cleaned) == "Ann: go on go on please"
  expect cleaned.dropped_words == 2
  expect listed(cleaned) == [("Ann", 2000, "uh", "please")]
}

test "a word may be withdrawn with nothing in its place" {
  cleaned = clean(from_ann(["we should um", "we should"]), following)
  expect written(cleaned) == [(0, 4000, "<v Ann>we should")]
  expect cleaned.dropped_words == 2
  expect listed(cleaned) == [("Ann", 2000, "um", "")]
}

test "a correction can be withdrawn in its turn" {
  blocks: List<Block> = [
    (0, 1000, "<v Ann>we should sh"),
    (1000, 2000, "<v Ann>we should shift"),
    (2000, 4000, "<v Ann>we should ship it"),
  ]
  cleaned = clean(blocks, Options { max_revised_words: 1 })
  expect written(cleaned) == [(0, 4000, "<v Ann>we should ship it")]
  expect cleaned.dropped_words == 4
  expect listed(cleaned) == [("Ann", 1000, "sh", "shift"), ("Ann", 2000, "shift", "ship it")]
}

test "Chinese is revised by the character" {
  cleaned = clean(from_ann(["我们周五发布", "我们周六发布吧"]), following)
  expect transcript(cleaned) == "Ann: 我们周六发布吧" and cleaned.dropped_words == 3
  expect listed(cleaned) == [("Ann", 2000, "五发布", "六发布吧")]
}

test "one Latin word in a Chinese list is revised by itself" {
  cleaned =
    clean(from_ann(["我们用Java、Go", "我们用Java、Rust"]), Options { max_revised_words: 1 })
  expect transcript(cleaned) == "Ann: 我们用Java、Rust" and cleaned.dropped_words == 4
  expect listed(cleaned) == [("Ann", 2000, "Go", "Rust")]
}

test "a revision reaches around someone else's cue" {
  blocks: List<Block> = [
    (0, 2000, "<v Ann>we should shift"),
    (1000, 1500, "<v Bob>Right."),
    (2000, 4000, "<v Ann>we should ship on Friday"),
  ]
  cleaned = clean(blocks, following)
  expect written(cleaned) == [
    (0, 2000, "<v Ann>we should"),
    (1000, 1500, "<v Bob>Right."),
    (2000, 4000, "<v Ann>ship on Friday"),
  ]
  expect cleaned.dropped_words == 2
  expect listed(cleaned) == [("Ann", 2000, "shift", "ship on Friday")]
}

test "a cue that has scrolled revises nothing" {
  blocks: List<Block> = [
    (0, 2000, "<v Ann>we can ship</v>\n<v Bob>Really?</v>"),
    (2000, 4000, "<v Bob>Really?</v>\n<v Ann>we can wait</v>"),
  ]
  cleaned = clean(blocks, following)
  expect written(cleaned) == [
    (0, 1500, "<v Ann>we can ship"),
    (1500, 2000, "<v Bob>Really?"),
    (2000, 4000, "<v Ann>we can wait"),
  ]
  expect cleaned.dropped_words == 1
  expect cleaned.revisions.is_empty()
}

test "one cue's revisions are listed in the order that its speakers first appear" {
  blocks: List<Block> = [
    (0, 2000, "<v Ann>we should shift<v Bob>I can sea"),
    (2000, 4000, "<v Bob>I<v Ann>we should ship<v Bob>can see<v Ann>it"),
  ]
  cleaned = clean(blocks, following)
  expect transcript(cleaned) == "Ann: we should | Bob: I can | Ann: ship | Bob: see | Ann: it"
  expect listed(cleaned) == [("Bob", 2000, "sea", "see"), ("Ann", 2000, "shift", "ship it")]
}

test "a revision quotes its own two cues, however others spell the words" {
  blocks = from_ann(["we should shift", "we should SHIFT,"])
    + [(4000, 5000, "<v Ann>we should ship"), (5000, 6000, "<v Ann>should Ship!")]
  cleaned = clean(blocks, following)
  expect transcript(cleaned) == "Ann: we should Ship!"
  expect listed(cleaned) == [("Ann", 4000, "SHIFT,", "ship")]
}

test "punctuation that arrives late is written, but only if corrections are followed" {
  blocks = from_ann(["can we ship", "Can we ship? Not yet."])
  cleaned = clean(blocks, following)
  expect written(cleaned) == [(0, 4000, "<v Ann>Can we ship? Not yet.")]
  expect cleaned.dropped_words == 3
  expect transcript(clean(blocks)) == "Ann: can we ship Not yet."
  expect cleaned.revisions.is_empty()
}

test "lines and reading speed go by the last spelling" {
  blocks = from_ann(["can we ship", "Can we ship? Not yet."])
  expect written(clean(blocks, Options { ..following, max_line_length: 11, max_lines: 1 }))[0].2
    == "<v Ann>Can we"

  slow = Options { max_chars_per_second: 5 }
  expect clean(blocks, slow).fast_passages.is_empty()
  expect clean(blocks, Options { ..slow, max_revised_words: 3 }).fast_passages.size == 1
}

test "a spelling reaches back through every cue that repeated the word" {
  blocks = from_ann(["so can we", "Can we, ship"]) + [(4000, 5000, "<v Ann>WE ship?")]
  expect transcript(clean(blocks, following)) == "Ann: so Can WE ship?"
}

test "a word that only matches by chance is dropped, and respelled like any other" {
  expect_turn(["tell us", "US sales rose"], 0, "tell us sales rose", dropped: 1)
  expect_turn(["tell us", "US sales rose"], 3, "tell US sales rose", dropped: 1)
}

test "a respelled word keeps its place and its time" {
  blocks: List<Block> = [
    (0, 2000, "<v Ann>can we"),
    (1000, 1500, "<v Bob>we"),
    (2000, 4000, "<v Ann>Can we? No."),
  ]
  expect written(clean(blocks, following))
    == [(0, 2000, "<v Ann>Can we?"), (1000, 1500, "<v Bob>we"), (2000, 4000, "<v Ann>No.")]
}

test "a respelled word keeps its spacing" {
  expect transcript(clean(from_ann(["今日の会議", "会議、始めます"]), following))
    == "Ann: 今日の会議、始めます"
  expect transcript(clean(from_ann(["你好 我们", "你好，我们"]), following)) == "Ann: 你好， 我们"
}
