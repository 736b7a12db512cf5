// Whole files with brackets and punctuation in many scripts, and what each has to give.

import unicode
import /captions { Options }
import ./helpers/blocks { clean, expect_turn, from_ann, transcript }

test "words in brackets are kept, even if they begin like a tag" {
  text = each(
    "Das ist <völlig unverständlich> bis Freitag fertig.",
    "Xin chào <cười> các bạn <vỗ tay> cảm ơn",
    "Bon <bâillement> on continue.",
    "请看<b站>的视频",
  )
  expect_turn([text], 0, text, dropped: 0)
}

test "a real tag may have a speaker or a class in any script" {
  cleaned = clean([(0, 2000, "<v.loud Zoë>Das <c.größe>ist</c> <i>gut</i></v>")])
  expect transcript(cleaned) == "Zoë: Das ist gut"
}

test "a space stands in for punctuation that came too late" {
  expect_turn(["不", "不，要发布。"], 0, "不 要发布。", dropped: 1)
  expect_turn(["不", "不，", "不，要发布。"], 0, "不 要发布。", dropped: 2)
  expect_turn(["答案是二", "答案是二，十个人同意"], 0, "答案是二 十个人同意", dropped: 4)
}

test "the punctuation itself is written if corrections are followed" {
  expect_turn(["不", "不，要发布。"], 3, "不，要发布。", dropped: 1)
  expect_turn(["不", "不，", "不，要发布。"], 3, "不，要发布。", dropped: 2)
  expect_turn(["不要", "不，要发布。"], 3, "不，要发布。", dropped: 2)
}

test "no space is added if the later cue has no punctuation there, or some is written" {
  expect_turn(["不", "不要发布。"], 0, "不要发布。", dropped: 1)
  expect_turn(["不，", "不，要发布。"], 0, "不，要发布。", dropped: 1)
  expect_turn(["我说好。", "我说好，开始"], 0, "我说好。开始", dropped: 3)
  expect_turn(["不，", "不", "不，要发布。"], 0, "不，要发布。", dropped: 2)
  expect_turn(["不", "不，", "不要发布。"], 0, "不要发布。", dropped: 2)
}

test "punctuation that arrives among the repeated words is lost by default" {
  expect_turn(["不要", "不，要发布。"], 0, "不要发布。", dropped: 2)
}

test "punctuation that a correction takes away leaves no space" {
  expect_turn(["不，要", "不要发布。"], 3, "不要发布。", dropped: 2)
}

test "a finished sentence isn't withdrawn, whatever closes it and in any script" {
  (earlier, later) = each(
    ("She said, ‘I think we can ship.’", "We can wait."),
    ("She said, 'I think we can ship.'", "We can wait."),
    ("(I think we can ship.)", "We can wait."),
    ("[I think we can ship.]", "We can wait."),
    ("<Oh, we can ship.>", "We can wait."),
    ("یہ کام آسان ہے۔", "یہ کام ضروری ہے۔"),
    ("这个方案很好．", "这个方案不行"),
    ("Είναι αυτό εύκολο;", "Είναι αυτό αναγκαίο"),
  )
  expect_turn([earlier, later], 3, "{earlier} {later}", dropped: 0)
}

test "a closing bracket or a semicolon doesn't end a sentence by itself" {
  end = each("ship)", "ship;")
  cleaned =
    clean(from_ann(["(I think we can {end}", "We can wait."]), Options { max_revised_words: 3 })
  expect transcript(cleaned) == "Ann: (I think We can wait."
  expect cleaned.revisions.map(each => each.withdrawn) == [end]
}

test "a Chinese full stop after a Latin word ends its sentence" {
  earlier = "这个方案用Python。{each("OK", "#1")}"
  expect_turn([earlier, "这个方案用Java也行"], 3, "{earlier} 这个方案用Java也行", dropped: 0)
}

test "a phrase is written once if Chinese punctuation arrives between Latin words or numbers" {
  (earlier, later, spaced) = each(
    ("我们用Java", "我们用Java、Python和Go", "我们用Java Python和Go"),
    ("我们用Java", "我们用Java、.NET和Go", "我们用Java .NET和Go"),
    ("今年是2026", "今年是2026。2027年再说", "今年是2026 2027年再说"),
  )
  expect_turn([earlier, later], 0, spaced, dropped: 4)
  expect_turn([earlier, later], 3, later, dropped: 4)
}

test "a list of Latin words is wrapped at its Chinese commas" {
  list = "Java、Python、JavaScript、TypeScript、Kotlin、Swift、Rust、Ruby"
  expect_turn([list], 0, list, dropped: 0)
  expect clean(from_ann([list])).vtt.lines()[4..]
    == ["<v Ann>Java、Python、JavaScript、TypeScript、Kotlin、", "Swift、Rust、Ruby</v>"]
}

test "other marks inside a number or an address don't divide it" {
  word = each("3.5", "1,000", "example.com", "3．5", "10：30")
  expect_turn(["是{word}", "是{word}吧"], 0, "是{word}吧", dropped: 2)
}

test "two numbers don't become one if the mark that divided them isn't written" {
  expect_turn(["答案是3.", "答案是3。5个人同意"], 0, "答案是3. 5个人同意", dropped: 4)
  expect_turn(["答案是3，5", "答案是3 5个人同意"], 3, "答案是3 5个人同意", dropped: 5)
}

test "a Japanese phrase is written once if it goes on with a mark of length or repetition" {
  (earlier, later, dropped) = each(
    ("新しいサーバ", "新しいサーバーを使います", 6),
    ("多くの人", "多くの人々が来た", 4),
    ("サーバー", "サーバーAPIです", 4),
    ("すごい〜", "すごい〜〜", 4),
  )
  expect_turn([earlier, later], each(0, 3), later, dropped)
}

test "so is one that grows a character at a time" {
  sentence = "新しいサーバーのデータをメールで送ります"
  texts = List.filled_by(20, i => "{unicode.first_graphemes(sentence, i + 1)}")
  expect_turn(texts, each(0, 3), sentence, dropped: 190)
}

test "a line may begin with a mark of length" {
  expect clean(from_ann(["サーバー"]), Options { max_line_length: 3 }).vtt.lines()[4..]
    == ["<v Ann>サーバ", "ー</v>"]
}
