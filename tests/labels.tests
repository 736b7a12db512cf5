// Whole files whose turns are labelled, and what each has to give.

import /captions { Cleaned, Options }
import /cleanup/revision_list { Revision }
import ./helpers/blocks { Block, clean, transcript }
import ./helpers/meetings { Meeting, Tick, file_of, stamp }

const with_names = Options { show_names: true }

// Compares the file's own text, so that its tags, escapes and spaces are checked too.
fn expect_cues(cleaned: Cleaned, blocks: [Block]) {
  var file = "WEBVTT\n"
  for at, (start, end, text) in blocks {
    file.add("\n{at + 1}\n{stamp(start)} --> {stamp(end)}\n{text}\n")
  }

  expect cleaned.vtt == file
}

const question: List<Block> = [
  (0, 2000, "<v Ann Lee>Shall we ship?"),
  (2000, 4000, "<v Bob>Not yet."),
]

test "each turn's captions begin with its speaker's name" {
  cleaned = clean(question, with_names)
  expect_cues(cleaned, [
    (0, 2000, "<v Ann Lee>Ann Lee: Shall we ship?</v>"),
    (2000, 4000, "<v Bob>Bob: Not yet.</v>"),
  ])
  expect transcript(cleaned) == "Ann Lee: Shall we ship? | Bob: Not yet."
}

test "there are no labels by default" {
  expect_cues(clean(question), [
    (0, 2000, "<v Ann Lee>Shall we ship?</v>"),
    (2000, 4000, "<v Bob>Not yet.</v>"),
  ])
}

test "a turn is labelled once, even if it has a pause" {
  cleaned = clean(
    [
      (0, 2000, "<v Ann>we should"),
      (2000, 4000, "<v Ann>we should ship"),
      (10_000, 12_000, "<v Ann>Any questions?"),
    ],
    with_names,
  )
  expect_cues(cleaned, [
    (0, 4000, "<v Ann>Ann: we should ship</v>"),
    (10_000, 12_000, "<v Ann>Any questions?</v>"),
  ])
  expect transcript(cleaned) == "Ann: we should ship Any questions?" and cleaned.dropped_words == 2
}

test "someone who goes on after an interruption is labelled again, but not in a revision" {
  cleaned = clean(
    [
      (0, 2000, "<v Ann>we should shift"),
      (1000, 2000, "<v Bob>Right."),
      (2000, 4000, "<v Ann>we should ship on Friday"),
    ],
    Options { ..with_names, max_revised_words: 3 },
  )
  expect_cues(cleaned, [
    (0, 2000, "<v Ann>Ann: we should</v>"),
    (1000, 2000, "<v Bob>Bob: Right.</v>"),
    (2000, 4000, "<v Ann>Ann: ship on Friday</v>"),
  ])
  expect cleaned.dropped_words == 2
  expect cleaned.revisions == [
    Revision { speaker: "Ann", start_ms: 2000, withdrawn: "shift", replacement: "ship on Friday" },
  ]
}

test "a turn with no name is labelled as unnamed, unless it's the first" {
  cleaned = clean(
    [(0, 2000, "Hello."), (2000, 4000, "<v Ann>Hi."), (4000, 6000, "Who's there?")],
    with_names,
  )
  expect_cues(cleaned, [
    (0, 2000, "Hello."),
    (2000, 4000, "<v Ann>Ann: Hi.</v>"),
    (4000, 6000, "(unnamed): Who's there?"),
  ])
  expect cleaned.turns.map(turn => turn.speaker) == ["", "Ann", ""]
}

test "a file that names nobody has no labels" {
  blocks: List<Block> = [(0, 2000, "Hello."), (9000, 11_000, "Ann: hello")]
  expect clean(blocks, with_names) == clean(blocks)
}

test "a label is escaped" {
  expect_cues(clean([(0, 2000, "<v R&amp;D &lt;2&gt;>Ready.")], with_names), [
    (0, 2000, "<v R&amp;D &lt;2&gt;>R&amp;D &lt;2&gt;: Ready.</v>"),
  ])
}

test "speech that looks like a label is still speech" {
  cleaned = clean([(0, 2000, "<v Ann>Ann: hello")], with_names)
  expect_cues(cleaned, [(0, 2000, "<v Ann>Ann: Ann: hello</v>")])
  expect cleaned.turns.map(turn => turn.text) == ["Ann: hello"]
}

test "a space follows a label, even if the turn begins in the middle of Chinese text" {
  cleaned = clean(
    [(0, 2000, "<v 李明>你好"), (1000, 2000, "<v Bob>Hi."), (2000, 4000, "<v 李明>你好世界")],
    with_names,
  )
  expect_cues(cleaned, [
    (0, 2000, "<v 李明>李明: 你好</v>"),
    (1000, 2000, "<v Bob>Bob: Hi.</v>"),
    (2000, 4000, "<v 李明>李明: 世界</v>"),
  ])
  expect transcript(cleaned) == "李明: 你好 | Bob: Hi. | 李明: 世界"
}

test "a label wraps within the line limits" {
  cleaned = clean([(0, 2000, "<v Mary Ann Lee>Not yet.")], Options {
    ..with_names,
    max_line_length: 8,
    max_lines: 3,
  })

  expect_cues(cleaned, [(0, 2000, "<v Mary Ann Lee>Mary Ann\nLee: Not\nyet.</v>")])
}

test "a label wraps at a Chinese comma" {
  options = Options { ..with_names, max_line_length: 4, max_lines: 3 }
  cleaned = clean([(0, 2000, "<v Ann、Bob>OK")], options)
  expect_cues(cleaned, [(0, 2000, "<v Ann、Bob>Ann、\nBob:\nOK</v>")])
  expect cleaned.turns.map(turn => (turn.speaker, turn.text)) == [("Ann、Bob", "OK")]
}

test "a label that leaves no room for a word gets a second to itself" {
  cleaned = clean([(0, 4000, "<v Ann Lee>Not yet.")], Options {
    ..with_names,
    max_line_length: 8,
    max_lines: 1,
  })

  expect_cues(cleaned, [
    (0, 1000, "<v Ann Lee>Ann Lee:</v>"),
    (1000, 4000, "<v Ann Lee>Not yet.</v>"),
  ])
}

test "a long label doesn't make the words late" {
  name = "Ann ".repeat(20).trim()
  cleaned =
    clean([(0, 1000, "<v {name}>Yes.")], Options { ..with_names, max_line_length: 4, max_lines: 1 })
  cues = blocks.written(cleaned)
  expect cues.size == 21 and cues[20] == (3000, 4000, "<v {name}>Yes.")
}

test "a label counts toward reading speed, but isn't in a passage's text" {
  blocks: List<Block> = [(0, 500, "<v Ann Lee>Not yet.")]
  expect clean(blocks).fast_passages.is_empty()
  expect clean(blocks, with_names).fast_passages.map(each => (each.chars_per_second, each.text))
    == [(34.0, "Not yet.")]
}

test "a full stop in a name doesn't end the cue" {
  cleaned = clean([(0, 6000, "<v Mary Jo Ann B. Lee>we can ship it on Friday")], Options {
    ..with_names,
    max_line_length: 26,
    max_lines: 1,
  })

  expect_cues(cleaned, [
    (0, 2000, "<v Mary Jo Ann B. Lee>Mary Jo Ann B. Lee: we can</v>"),
    (2000, 6000, "<v Mary Jo Ann B. Lee>ship it on Friday</v>"),
  ])
}

test "a cue of all label isn't made just to even out the last two" {
  cleaned = clean([(0, 4000, "<v Mary Ann Lee>Not yet.")], Options {
    ..with_names,
    max_line_length: 17,
    max_lines: 1,
  })

  expect_cues(cleaned, [
    (0, 1000, "<v Mary Ann Lee>Mary Ann Lee: Not</v>"),
    (1000, 4000, "<v Mary Ann Lee>yet.</v>"),
  ])
}

test "where lines have room for labels and speed is no matter, only the cues' text changes" (
  meeting: Meeting,
  max_revised_words: Tick,
) {
  file = file_of(meeting.sources())
  most = Int.max_value()
  options = Options { max_line_length: most, max_chars_per_second: most, max_revised_words }
  plain = captions.clean(file, options)
  labelled = captions.clean(file, Options { ..options, show_names: true })
  expect Cleaned { ..labelled, vtt: plain.vtt } == plain
}
