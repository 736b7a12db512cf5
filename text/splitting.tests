import /tests/helpers/unicode_lists { all_stops }
import ./invisible { visible }

fn words_of(text: Str) -> List<Word> { split_words(Frozen.of(""), text) }

expect words_of("はい、Go言語 well-known 안녕").map(word => word.text).join("|")
  == "は|い、|Go|言|語|well-known|안녕"

expect words_of("「データ」は-5度").map(word => word.text).join("|") == "「デ|ー|タ」|は|-5|度"
expect words_of("10〜20ね〜〜").map(word => word.text).join("|") == "10〜20|ね|〜|〜"

test "dividing text and joining it changes nothing but the blanks between words" (
  a: Text,
  b: Text,
) {
  text = "{a}{each("", "会議")}{b}"
  expect speech.join_words(words_of(text))
    == unicode.words(text).filter(run => not visible(run).is_empty()).join(" ")
}

test "Chinese punctuation ends a word and stays with it, whatever begins the next" {
  first = "{each("Go", "2", "да", "会")}{each("。", "，", "、", "？", "！", "？！”）")}"
  for code in 0x21..0x4e10 {
    c = Char.of(u32(code)) else continue
    is_own_letter = unicode.is_letter(c) and unicode.grapheme_count("x{c}") == 2
    if is_own_letter or unicode.is_digit(c) { expect words_of("{first}{c}x")[0].text == first }
  }

  for next in ["#1", "@Bob", "%d", "-5", "$5", "(x)", "“x”", "・x", "😀"] {
    expect words_of("{first}{next}")[0].text == first
  }
}

test "a dot after Chinese punctuation only stays with it if it begins no word" {
  expect words_of("Go、.\u{200e}5、.NET。...x").map(word => word.text).join("|")
    == "Go、|.\u{200e}5、|.NET。...|x"
  expect words_of("好。.好").map(word => word.text) == ["好。.", "好"]
}

test "no sign hides the end of a Chinese sentence" {
  expect words_of("好{each(all_stops())}{each("#", "＠", "・")}1")[0].ends_sentence()
}

test "an invisible mark stays with its word, and is never a word itself" {
  expect words_of("\u{200f}C++\u{200e} \u{200f} \u{200e}会\u{200e}議").map(word => word.text)
    == ["\u{200f}C++\u{200e}", "\u{200e}会\u{200e}", "議"]
}

test "a sentence may end inside quotes" {
  expect words_of("no. “no?” no… 了。").all(word => word.ends_sentence())
  expect not words_of("no no, 1.5 ”").any(word => word.ends_sentence())
}

test "a wave after a Japanese word is a word too, even if a mark comes between them" {
  expect words_of("ね。〜a").map(word => word.text) == ["ね。", "〜", "a"]
  expect words_of("Go。〜a").map(word => word.text) == ["Go。", "〜a"]
}
