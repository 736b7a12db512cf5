// Whole files in which punctuation comes late or is taken away, and where a space stands in for it.

import /captions { Options }
import ./helpers/blocks { clean, expect_turn, from_ann }

test "a space stands in for punctuation that came too late" {
  expect_turn(["不", "不，要发布。"], 0, "不 要发布。", dropped: 1)
  expect_turn(["不", "不，", "不，要发布。"], 0, "不 要发布。", dropped: 2)
  expect_turn(["答案是二", "答案是二，十个人同意"], 0, "答案是二 十个人同意", dropped: 4)
}

test "the punctuation itself is written if corrections are followed" {
  expect_turn(["不", "不，要发布。"], 3, "不，要发布。", dropped: 1)
  expect_turn(["不", "不，", "不，要发布。"], 3, "不，要发布。", dropped: 2)
  expect_turn(["不要", "不，要发布。"], 3, "不，要发布。", dropped: 2)
}

test "no space is added if the later cue has no punctuation there, or some is written" {
  expect_turn(["不", "不要发布。"], 0, "不要发布。", dropped: 1)
  expect_turn(["不，", "不，要发布。"], 0, "不，要发布。", dropped: 1)
  expect_turn(["我说好。", "我说好，开始"], 0, "我说好。开始", dropped: 3)
  expect_turn(["不，", "不", "不，要发布。"], 0, "不，要发布。", dropped: 2)
  expect_turn(["不", "不，", "不要发布。"], 0, "不要发布。", dropped: 2)
}

test "punctuation that arrives among the repeated words is lost by default" {
  expect_turn(["不要", "不，要发布。"], 0, "不要发布。", dropped: 2)
}

test "punctuation that a correction takes away leaves no space" {
  expect_turn(["不，要", "不要发布。"], 3, "不要发布。", dropped: 2)
}

test "two numbers don't become one if the mark that divided them isn't written" {
  expect_turn(["答案是3.", "答案是3。5个人同意"], 0, "答案是3. 5个人同意", dropped: 4)
  expect_turn(["答案是3，5", "答案是3 5个人同意"], 3, "答案是3 5个人同意", dropped: 5)
}

test "a late colon or semicolon is treated as a comma is" {
  later = "好{each(":", ";")}开始"
  expect_turn(["好", later], 0, "好 开始", dropped: 1)
  expect_turn(["好", later], 3, later, dropped: 1)
}

test "a space that stands in for punctuation counts toward the line limit" {
  narrow = Options { max_line_length: 5 }
  expect clean(from_ann(["不", "不，要发布。"]), narrow).vtt.lines()[4..]
    == ["<v Ann>不 要发", "布。</v>"]
  expect clean(from_ann(["不", "不要发布。"]), narrow).vtt.lines()[4..] == ["<v Ann>不要发布。</v>"]
}

test "it counts toward the reading speed too" {
  spaced = clean([(0, 150, "<v Ann>不"), (150, 250, "<v Ann>不，要发布。")])
  expect spaced.fast_passages.map(each => (each.chars_per_second, each.text))
    == [(24.0, "不 要发布。")]

  unspaced = clean([(0, 150, "<v Ann>不"), (150, 250, "<v Ann>不要发布。")])
  expect unspaced.fast_passages.is_empty()
}
