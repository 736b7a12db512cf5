import /speech { Cue }
import ./samples { corrected, cue }

fn times(cues: [Cue]) -> Text {
  words = time_words(corrected(cues))
  words.map(timed => "{timed.word.text}:{timed.start}-{timed.end}").join(" ")
}

test "a cue's time goes to its new words" {
  expect times([cue(0, 900, "a b c"), cue(900, 1300, "b c d")])
    == "a:0-300 b:300-600 c:600-900 d:900-1300"
}

test "a cue that only repeats gives its speaker's words more time" {
  expect times([cue(0, 400, "a b"), cue(400, 800, "a b")]) == "a:0-400 b:400-800"
  expect times([cue(0, 400, "a b"), cue(400, 800, "")]) == "a:0-200 b:200-400"
}

test "words end when their speaker goes on, but not when another joins in" {
  expect times([cue(0, 800, "a b"), cue(400, 1200, "a b c")]) == "a:0-200 b:200-400 c:400-1200"
  expect times([cue(0, 800, "a b"), cue(400, 1200, "<v Bob>c")]) == "a:0-400 b:400-800 c:400-1200"
}

test "words end when their speaker goes on after someone else" {
  cues = [cue(0, 3000, "a b"), cue(200, 3000, "<v Bob>c"), cue(400, 3000, "d")]
  expect times(cues) == "a:0-200 b:200-400 c:200-3000 d:400-3000"
}

test "a shared cue has been said once anyone in it goes on, but its last word stays up" {
  cues = [cue(0, 3000, "a<v Bob>c"), cue(400, 3000, "a b<v Bob>c")]
  expect times(cues) == "a:0-200 c:200-3000 b:400-3000"
}

test "cues that grow from one start share the whole time" {
  expect times([cue(0, 300, "a"), cue(0, 900, "a b c")]) == "a:0-300 b:300-600 c:600-900"
}

test "words aren't stretched over a silence" {
  expect times([cue(0, 60_000, "a b")]) == "a:0-1000 b:1000-60000"
}
