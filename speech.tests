fn words_of(text: Str) -> List<Word> { split_words(Frozen.of(""), text) }

expect words_of("はい、Go言語 well-known 안녕").map(word => word.text).join("|")
  == "は|い、|Go|言|語|well-known|안녕"

expect words_of("「データ」は-5度").map(word => word.text).join("|") == "「デー|タ」|は|-5|度"

test "dividing text and joining it changes nothing but runs of whitespace" (a: Text, b: Text) {
  text = "{a}{each("", "会議")}{b}"
  expect join_words(words_of(text)) == unicode.words(text).join(" ")
}

test "only these marks end a sentence" {
  var stops = ""
  for code in 0..0x10000 {
    c = Char.of(u32(code)) else continue
    word = Word { speaker: Frozen.of(""), text: "no{c}" }
    if word.ends_sentence() { stops.push_char(c) }
  }

  expect stops == "!.?؟।…。！？"
}

test "a sentence may end inside quotes" {
  expect words_of("no. “no?” no… 了。").all(word => word.ends_sentence())
  expect not words_of("no no, 1.5 ”").any(word => word.ends_sentence())
}
