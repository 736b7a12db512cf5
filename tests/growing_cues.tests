// Plays a recognizer whose Chinese or Japanese sentence grows, and checks what the reader is given.

import unicode
import /captions { Options }
import /text/splitting
import ./helpers/blocks { clean, expect_turn, from_ann, listed, transcript }
import ./helpers/meetings { Pick }
import ./helpers/unicode_lists { chars_with }

test "a Japanese phrase is written once if it goes on with a mark of length or repetition" {
  (earlier, later, dropped) = each(
    ("新しいサーバ", "新しいサーバーを使います", 6),
    ("多くの人", "多くの人々が来た", 4),
    ("サーバー", "サーバーAPIです", 4),
    ("すごい〜", "すごい〜〜", 4),
  )
  expect_turn([earlier, later], each(0, 3), later, dropped)
}

test "so is one that grows a character at a time" {
  sentence = "新しいサーバーのデータをメールで送ります"
  texts = List.filled_by(20, i => "{unicode.first_graphemes(sentence, i + 1)}")
  expect_turn(texts, each(0, 3), sentence, dropped: 190)
}

test "a Latin word that grows a letter at a time is written twice, or revised" {
  texts: List<Text> = ["我们用Ja", "我们用Java"]
  expect_turn(texts, 0, "我们用Ja 我们用Java", dropped: 0)

  cleaned = clean(from_ann(texts), Options { max_revised_words: 3 })
  expect transcript(cleaned) == "Ann: 我们用Java" and cleaned.dropped_words == 3
  expect listed(cleaned) == [("Ann", 2000, "Ja", "Java")]
}

table Joint  | text: Str {
  touching   | ""
  comma      | "，"
  list_comma | "、"
  stop       | "。"
  question   | "？"
  cry        | "！"
  ascii      | ","
  in_quotes  | "。”"
}

// A cue loses words at its start, gains some at its end, and chooses all of its punctuation afresh.
data Redraw { scrolled: Pick, added: Pick, joints: [Joint; 3] }

// Every word is different, so there's only one thing that the cues could mean.
fn nth_word(i: Int, is_latin: [Bool; 3]) -> Text {
  if is_latin[i % 3] { return "w{i}x" }

  "{Char.of(u32(0x4e00 + i)) else panic("it's a Chinese character")}"
}

test "words are only run together if a cue showed them so, and only spaced if one didn't" (
  redraws: List<Redraw>,
  is_latin: [Bool; 3],
) {
  var texts = List<Text>(), first = 0, count = 0
  for redraw in redraws {
    first = max(first, min(first + redraw.scrolled, count - 2))
    count = max(1, count + redraw.added)
    var text = ""
    for i in first..count {
      joint = redraw.joints[i % 3].text
      needs_space = is_latin[i % 3] and is_latin[(i + 1) % 3] and joint.is_ascii()
      text.add("{nth_word(i, is_latin)}{joint}{if needs_space { " " } else { "" }}")
    }

    texts.push(text)
  }

  cleaned = clean(from_ann(texts), Options { max_revised_words: each(0, 3) })
  written = cleaned.turns.map(turn => turn.text).join("")
  expect cleaned.revisions.is_empty() and not written.contains("x,w")
  for i in 1..count {
    (left, right) = (nth_word(i - 1, is_latin), nth_word(i, is_latin))
    expect written.count(left) == 1 and written.count(right) == 1

    showing = texts.filter(text => text.contains(left) and text.contains(right))
    touching = showing.count(text => text.contains("{left}{right}"))
    if written.contains("{left}{right}") { expect touching > 0 }
    if written.contains("{left} {right}") { expect touching < showing.size }
  }
}

// Shows the characters one more at a time. At 0, each run of punctuation comes too late.
fn expect_written_once(characters: [Text], max_revised_words: Int) {
  texts = List.filled_by(characters.size, i => characters[..i + 1].join(""))
  cleaned = clean(from_ann(texts), Options { max_revised_words })
  sentence = characters.join("")
  phrases = unicode.split_where(sentence, c => "。，、？！".chars.any(mark => mark == c))
  expected = if max_revised_words == 0 {
    phrases.filter(phrase => not phrase.is_empty()).join(" ")
  } else {
    sentence
  }

  expect cleaned.turns.map(turn => turn.text) == [expected] and cleaned.revisions.is_empty()
}

const alphabet: List<Text> = [
  "人", "の", "サ", "ッ", "ー", "々", "ゝ", "ｰ", "ﾊﾞ", "。", "，", "、", "？", "！",
]

type Character = Int where 0 <= it < 14

test "a sentence that grows a character at a time is written once" (rest: List<Character>) {
  expect_written_once([alphabet[0]] + rest.map(at => alphabet[at]), each(0, 3))
}

// Unicode lists the letters and marks that these scripts use, even those that they share.
test "no Chinese or Japanese letter or ditto mark changes the word before it as it arrives" {
  used = ["scx=Han", "scx=Hiragana", "scx=Katakana"].flat_map(chars_with)
  letters = used.filter(c => unicode.is_letter(c) and unicode.grapheme_count("人{c}") == 2)
  for c in letters + ['\u{3003}'] {
    expect splitting.split_words(Frozen.of(""), "A{c}{c}A").size == 4
  }
}
