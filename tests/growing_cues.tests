// Plays a recognizer whose Chinese or Japanese sentence grows, and checks what the reader is given.

import /captions { Options }
import ./blocks { clean, from_ann }
import ./meetings { Pick }

table Joint  | text: Str {
  touching   | ""
  comma      | "，"
  list_comma | "、"
  stop       | "。"
  question   | "？"
  cry        | "！"
  ascii      | ","
  in_quotes  | "。”"
}

// A cue loses words at its start, gains some at its end, and chooses all of its punctuation afresh.
data Redraw { scrolled: Pick, added: Pick, joints: [Joint; 3] }

// Every word is different, so there's only one thing that the cues could mean.
fn nth_word(i: Int) -> Text {
  "{Char.of(u32(0x4e00 + i)) else panic("it's a Chinese character")}"
}

test "words are only run together if a cue showed them so, and only spaced if one didn't" (
  redraws: List<Redraw>,
) {
  var texts = List<Text>(), first = 0, count = 0
  for redraw in redraws {
    first = max(first, min(first + redraw.scrolled, count - 2))
    count = max(1, count + redraw.added)
    texts.push(
      List
        .filled_by(count - first, i => { "{nth_word(first + i)}{redraw.joints[i % 3].text}" })
        .join("")
    )
  }

  cleaned = clean(from_ann(texts), Options { max_revised_words: each(0, 3) })
  written = cleaned.turns.map(turn => turn.text).join("")
  for i in 1..count {
    (left, right) = (nth_word(i - 1), nth_word(i))
    expect written.count(left) == 1 and written.count(right) == 1

    showing = texts.filter(text => text.contains(left) and text.contains(right))
    touching = showing.count(text => text.contains("{left}{right}"))
    if written.contains("{left}{right}") { expect touching > 0 }
    if written.contains("{left} {right}") { expect touching < showing.size }
  }
}
