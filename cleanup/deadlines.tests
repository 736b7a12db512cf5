import /speech { Cue }
import ./samples { corrected, cue }

fn spans(cues: [Cue]) -> Text {
  word_windows(corrected(cues)).map(window => "{window.opens}-{window.closes}").join(" ")
}

test "a window runs from its cue's start until two seconds after its end" {
  expect spans([cue(100, 900, "a b"), cue(900, 1300, "c")]) == "100-2900 100-2900 900-3300"
}

test "a cue with no length, or a backward one, leaves at its start" {
  expect spans([cue(5000, each(5000, 0), "a")]) == "5000-7000"
}

test "a window stays open while any earlier word is on screen" {
  expect spans([cue(0, 30_000, "a"), cue(1000, 1500, "<v Bob>b")]) == "0-32000 1000-32000"
}

test "a word is on screen for as long as cues repeat it" {
  expect spans([cue(0, 1000, "a b c"), cue(1000, 5000, "b c d"), cue(5000, 9000, "c d")])
    == "0-3000 0-7000 0-11000 1000-11000"
  expect spans([cue(0, 9000, "a"), cue(1000, 2000, "a")]) == "0-11000"
}

test "a repeat is of its own speaker's words" {
  cues = [cue(0, 1000, "a b"), cue(500, 600, "<v Bob>b"), cue(1000, 5000, "b")]
  expect spans(cues) == "0-3000 0-7000 500-7000"
}
