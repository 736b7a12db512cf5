import ./webvtt/timestamp

const meeting = """
  WEBVTT

  00:01.000 --> 00:02.000
  <v Ann Lee>Shall we ask

  00:02.000 --> 00:04.000
  <v Ann Lee>we ask R&amp;D to ship on Friday?

  00:04.000 --> 00:05.000
  <v Ann Lee>on Friday?</v>
  <v Bob>On Friday? No, no, that's too soon.</v>
  """

test "rolling captions become steady ones" {
  cleaned = clean(meeting, Options { max_line_length: 20 })
  expect cleaned.dropped_words == 4 and cleaned.backward_cues == 0
  expect cleaned.vtt == """
    WEBVTT

    1
    00:00:01.000 --> 00:00:04.000
    <v Ann Lee>Shall we ask R&amp;D to
    ship on Friday?</v>

    2
    00:00:04.000 --> 00:00:05.000
    <v Bob>On Friday? No, no,
    that's too soon.</v>

    """
}

test "a turn is whole, however many cues it takes" {
  expect clean(meeting, Options { max_line_length: each(1, 10, 42) }).turns == [
    Turn {
      speaker: "Ann Lee",
      start_ms: 1000,
      end_ms: 4000,
      text: "Shall we ask R&D to ship on Friday?",
    },
    Turn {
      speaker: "Bob",
      start_ms: 4000,
      end_ms: 5000,
      text: "On Friday? No, no, that's too soon.",
    },
  ]
}

test "a silent meeting gives a file with no cues" {
  cleaned = clean("WEBVTT\n\n00:01.000 --> 00:02.000\n<v Ann> </v>", default_options())
  expect cleaned.vtt == "WEBVTT\n" and cleaned.turns.is_empty()
}

test "the last word is written even if no line ending follows it" {
  cleaned = clean("WEBVTT\n\n00:00.000 --> 00:02.000\nwe ship\n \ntoday", Options {})
  expect cleaned.vtt == "WEBVTT\n\n1\n00:00:00.000 --> 00:00:02.000\nwe ship today\n"
}

test "if two files are joined with no empty line, the second header is a word" {
  first = "WEBVTT\n\n00:00.000 --> 00:02.000\none\n"
  second = "WEBVTT\n\n00:02.000 --> 00:04.000\ntwo\n"
  cleaned = clean("{first}{second}", Options {})
  expect cleaned.turns.map(turn => (turn.speaker, turn.text)) == [("", "one WEBVTT two")]
  expect cleaned.revisions.is_empty()
}

test "a cue that ends before it starts keeps its words, and is counted" {
  cleaned = clean("WEBVTT\n\n00:05.000 --> 00:02.000\nhello", Options {})
  expect cleaned.vtt == "WEBVTT\n\n1\n00:00:05.000 --> 00:00:06.000\nhello\n"
  expect cleaned.backward_cues == 1
}

test "a cue of no length gets a second too, but isn't counted as backward" {
  (end, count) = each(("04.999", 1), ("05.000", 0))
  cleaned = clean("WEBVTT\n\n00:05.000 --> 00:{end}\nhello", Options {})
  expect cleaned.vtt == "WEBVTT\n\n1\n00:00:05.000 --> 00:00:06.000\nhello\n"
  expect cleaned.backward_cues == count
}

test "a backward cue is counted even if it has no new words" {
  file = "WEBVTT\n\n00:04.000 --> 00:05.000\nhello\n\n00:05.000 --> 00:02.000\n{each("", "hello")}"
  expect clean(file, Options {}).backward_cues == 1
}

test "speed is judged on the written cues, without the overlap" {
  passages = clean(meeting, Options { max_chars_per_second: 12 }).fast_passages
  expect passages.map(passage => "{passage.first_cue} {passage.speaker}") == ["2 Bob"]
}

test "Japanese loses its overlap and is wrapped, with no spaces added" {
  file =
    "WEBVTT\n\n00:00.000 --> 00:01.000\n今日の会議\n\n00:01.000 --> 00:02.000\n会議を始めます。"
  cleaned = clean(file, Options { max_line_length: 6 })
  expect cleaned.vtt == "WEBVTT\n\n1\n00:00:00.000 --> 00:00:02.000\n今日の会議を\n始めます。\n"
  expect cleaned.turns[0].text == "今日の会議を始めます。"
}

test "the defaults are those in the README" {
  expect default_options() == Options {
    max_line_length: 42,
    max_lines: 2,
    max_chars_per_second: 20,
    max_gap_ms: 500,
    max_revised_words: 0,
    show_names: false,
  }
}

test "only from 0 to 10 words may be revised" {
  expect Options { max_revised_words: each(0..=10) }.problem() is none
  expect Options { max_revised_words: each(-1, 11) }.problem()
    == "the number of revised words must be from 0 to 10"
}

test "the largest options and the latest times don't overflow" {
  most = Int.max_value()
  options = Options {
    max_line_length: most,
    max_lines: most,
    max_chars_per_second: most,
    max_gap_ms: most,
  }

  late = "4294967295:59:58.999 --> 4294967295:59:59.999"
  cleaned = clean("WEBVTT\n\n00:00.000 --> 00:00.001\na\n\n{late}\na b", options)
  expect cleaned.vtt == "WEBVTT\n\n1\n00:00:00.000 --> 00:00:00.001\na\n\n2\n{late}\nb\n"
  expect cleaned.fast_passages.is_empty()
}

test "a minute of two people talking at once doesn't delay what follows" {
  var file = "WEBVTT\n"
  for i in 0..300 {
    times = "{timestamp.format(i * 200)} --> {timestamp.format(i * 200 + 3000)}"
    file.add("\n{times}\n<v {if i % 2 == 0 { "Ann" } else { "Bob" }}>word{i}\n")
  }

  file.add("\n01:05.000 --> 01:08.000\n<v Chair>Next item.\n")
  expect clean(file, Options {}).turns.last()?.start_ms == 65_000
}

test "a direction mark at the start of each cue isn't part of the speech" {
  opening = each("<v Ann>&lrm;", "&lrm;<v Ann>")
  first = "00:00.000 --> 00:01.000\n{opening}we should ship"
  second = "00:01.000 --> 00:02.000\n{opening}should ship today"
  turns = clean("WEBVTT\n\n{first}\n\n{second}", Options {}).turns
  expect turns.map(turn => turn.text.replace("\u{200e}", "")) == ["we should ship today"]
}
