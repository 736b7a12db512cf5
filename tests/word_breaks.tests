// Whole files that show where text with no spaces is divided into words, and where it isn't.

import /captions { Options }
import ./helpers/blocks { clean, expect_turn, from_ann }

test "a phrase is written once if Chinese punctuation arrives between Latin words or numbers" {
  (earlier, later, spaced) = each(
    ("我们用Java", "我们用Java、Python和Go", "我们用Java Python和Go"),
    ("我们用Java", "我们用Java、.NET和Go", "我们用Java .NET和Go"),
    ("今年是2026", "今年是2026。2027年再说", "今年是2026 2027年再说"),
  )
  expect_turn([earlier, later], 0, spaced, dropped: 4)
  expect_turn([earlier, later], 3, later, dropped: 4)
}

test "a list of Latin words is wrapped at its Chinese commas" {
  list = "Java、Python、JavaScript、TypeScript、Kotlin、Swift、Rust、Ruby"
  expect_turn([list], 0, list, dropped: 0)
  expect clean(from_ann([list])).vtt.lines()[4..]
    == ["<v Ann>Java、Python、JavaScript、TypeScript、Kotlin、", "Swift、Rust、Ruby</v>"]
}

test "other marks inside a number or an address don't divide it" {
  word = each("3.5", "1,000", "example.com", "3．5", "10：30")
  expect_turn(["是{word}", "是{word}吧"], 0, "是{word}吧", dropped: 2)
}

test "a line may begin with a mark of length" {
  expect clean(from_ann(["サーバー"]), Options { max_line_length: 3 }).vtt.lines()[4..]
    == ["<v Ann>サーバ", "ー</v>"]
}
