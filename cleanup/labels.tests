import unicode
import ./samples { corrected, cue }

// Marks each word of a label with "*".
fn with_labels(text: Str) -> Text {
  add(timing.time_words(corrected([cue(0, 900, text)])))
    .map(
      timed => "{if timed.word.is_label { "*" } else { "" }}{timed.word.text} {timed.start}-{timed.end}"
    )
    .join(", ")
}

test "a label comes before each turn, and takes none of its time" {
  expect with_labels("<v Ann Lee>a b<v Bob>c")
    == "*Ann 0-0, *Lee: 0-0, a 0-300, b 300-600, *Bob: 600-600, c 600-900"
}

test "an unnamed turn is labelled unless it's the first" {
  expect with_labels("a <v Ann>b</v> c")
    == "a 0-300, *Ann: 300-300, b 300-600, *(unnamed): 600-600, c 600-900"
}

test "a label is the whole name and a colon" (a: Text, b: Text) {
  name = unicode.words("{a}{each("x", "李明", " \u{200e} ")}{b}").join(" ")
  expect speech.join_words(label_of(Frozen.of(name))) == "{name}:"
}

test "the colon stays with the end of the name" {
  expect label_of(Frozen.of("Lee 李明")).map(word => word.text) == ["Lee", "李", "明:"]
}
