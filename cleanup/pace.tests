import /text/splitting

// A caption of ten characters.
fn ten(name: Str, start: Int, end: Int) -> Caption {
  speaker: Frozen<Text> = Frozen.of(name)
  Caption {
    speaker,
    start,
    end,
    lines: ["ab cd", "ef gh"].map(line => splitting.split_words(speaker, line)),
  }
}

test "a cue at exactly the limit can be read" {
  expect fast_passages([ten("Ann", 0, 500)], 20).is_empty()
  expect fast_passages([ten("Ann", 0, 499)], 20).size == 1
  expect fast_passages([ten("Ann", 0, 499)], Int.max_value()).is_empty()
}

test "speed counts the characters that a person sees, and only the spaces that are written" {
  speaker: Frozen<Text> = Frozen.of("Ann")
  lines: List<List<speech.Word>> = [splitting.split_words(speaker, "e\u{301} 👍🏽 今日の会議。")]
  expect fast_passages([Caption { speaker, start: 0, end: 500, lines }], 20).is_empty()
  expect fast_passages([Caption { speaker, start: 0, end: 499, lines }], 20).size == 1
}

test "fast cues in a row make one passage" {
  captions = [
    ten("Ann", 0, 1000),
    ten("Ann", 1000, 1100),
    ten("Ann", 1100, 1500),
    ten("Ann", 1500, 3000),
  ]
  expect fast_passages(captions, 20) == [
    Passage {
      speaker: "Ann",
      first_cue: 2,
      last_cue: 3,
      start_ms: 1000,
      end_ms: 1500,
      chars_per_second: 40.0,
      text: "ab cd ef gh ab cd ef gh",
    },
  ]
}

test "a gap or another speaker begins a new passage" {
  captions = [ten("Ann", 0, 100), ten("Bob", 100, 200), ten("Bob", 900, 1000)]
  expect fast_passages(captions, 20).map(passage => passage.first_cue) == [1, 2, 3]
}
