import /speech { Cue }
import ./samples { corrected, cue }

fn captions_of(cues: [Cue], line_length: Int) -> List<Caption> {
  lay_out(timing.time_words(corrected(cues)), Limits { line_length, lines: 2 })
}

// Shows a line break as "/", and a new caption as "|".
fn shape(cues: [Cue], line_length: Int) -> Text {
  captions_of(cues, line_length)
    .map(caption => caption.lines.map(line => speech.join_words(line)).join("/"))
    .join("|")
}

test "lines and captions are filled to their limits" {
  cues = [cue(0, 1000, "a b c d e f g h i j")]
  expect shape(cues, 5) == "a b c/d e f|g h i/j"
  expect captions_of(cues, 5).map(caption => (caption.start, caption.end))
    == [(0, 600), (600, 1000)]
}

test "the last caption isn't left with a lone word" {
  expect shape([cue(0, 1000, "a b c d e f g")], 5) == "a b c/d|e f g"
}

test "a caption stops at the end of a sentence, unless that leaves it mostly empty" {
  expect shape([cue(0, 1000, "a b c d. e f g h i j")], 6) == "a b c/d.|e f g/h i j"
  expect shape([cue(0, 1000, "a. b c d e f g h i j")], 6) == "a. b c/d e f|g h i/j"
}

test "a new speaker or a pause begins a caption" {
  expect shape([cue(0, 500, "a"), cue(2000, 3000, "b")], 42) == "a b"
  expect shape([cue(0, 500, "a"), cue(2001, 3000, "b")], 42) == "a|b"
  expect shape([cue(0, 500, "a <v Bob>b")], 42) == "a|b"
}

test "a word that's longer than a line stays whole, on its own" {
  expect shape([cue(0, 1000, "a example.com/agenda")], 5) == "a/example.com/agenda"
}

test "a line is measured in the characters that a person sees" {
  expect shape([cue(0, 1000, "e\u{301} &amp; 👍🏽")], 5) == "e\u{301} & 👍🏽"
}
