import unicode
import /speech { Cue }
import /text/splitting
import ./reader

fn reads_back(name: Str, text: Str) -> Bool {
  speaker = Frozen.of(unicode.words(name).join(" "))
  line = splitting.split_words(speaker, "{text} end")
  file = write([Caption { speaker, start: 0, end: 1, lines: [line, line] }])
  reader.parse(file) == [Cue { start: 0, end: 1, words: line + line }]
}

test "any name and any words read back" (name: Text, text: Text) { expect reads_back(name, text) }

test "text that looks like WebVTT's own syntax reads back" {
  tricky =
    each("<v Bob>", "</v>", "&amp;", "&copy", "00:01.000 --> 00:02.000", "NOTE", "Ann--", "1:2--")
  expect reads_back(each("", tricky), each("1:30", tricky))
}

test "only the times have an arrow, which would end the cue in a player" {
  speaker = Frozen.of(each("a --> b", "Ann --"))
  file =
    write([Caption { speaker, start: 0, end: 1, lines: [splitting.split_words(speaker, "-->")] }])
  expect file.count("-->") == 1
}
