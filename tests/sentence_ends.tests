// Checks which words end a sentence, by example and against Unicode's own lists of marks, in every
// rule that depends on it.

import /captions { Options }
import ./helpers/blocks { clean, expect_turn, from_ann, listed, transcript }
import ./helpers/unicode_lists { all_stops, chars_with }

test "a finished sentence isn't withdrawn, whatever closes it and in any script" {
  (earlier, later) = each(
    ("She said, ‘I think we can ship.’", "We can wait."),
    ("She said, 'I think we can ship.'", "We can wait."),
    ("(I think we can ship.)", "We can wait."),
    ("[I think we can ship.]", "We can wait."),
    ("<Oh, we can ship.>", "We can wait."),
    ("یہ کام آسان ہے۔", "یہ کام ضروری ہے۔"),
    ("这个方案很好．", "这个方案不行"),
    ("Είναι αυτό εύκολο;", "Είναι αυτό αναγκαίο"),
  )
  expect_turn([earlier, later], 3, "{earlier} {later}", dropped: 0)
}

test "a closing bracket or a semicolon doesn't end a sentence by itself" {
  end = each("ship)", "ship;")
  cleaned =
    clean(from_ann(["(I think we can {end}", "We can wait."]), Options { max_revised_words: 3 })
  expect transcript(cleaned) == "Ann: (I think We can wait."
  expect cleaned.revisions.map(each => each.withdrawn) == [end]
}

test "a Chinese full stop after a Latin word ends its sentence" {
  earlier = "这个方案用Python。{each("OK", "#1")}"
  expect_turn([earlier, "这个方案用Java也行"], 3, "{earlier} 这个方案用Java也行", dropped: 0)
}

test "a full stop inside a word doesn't end a sentence" {
  cleaned = clean(from_ann(["we can ship.OK", "we can wait"]), Options { max_revised_words: 3 })
  expect transcript(cleaned) == "Ann: we can wait" and cleaned.dropped_words == 2
  expect listed(cleaned) == [("Ann", 2000, "ship.OK", "wait")]
}

// In turn: a revision, a late mark, a one-word match, a space for a mark, and a break between cues.
const scenes: List<List<Text>> = [
  ["we can ship.", "we can wait"],
  ["we can ship", "we can ship. Not yet"],
  ["did I say no.", "No, I said yes"],
  ["不", "不.要"],
  ["a bb cc dd. e ff gg hh ii jj"],
]

test "any script's full stop, question mark or exclamation mark counts as a dot does" {
  texts = each(scenes)
  options = Options { max_line_length: 15, max_lines: 1, max_revised_words: each(0, 3) }
  dotted = clean(from_ann(texts), options)
  for stop in all_stops() {
    cleaned = clean(from_ann(texts.map(text => text.replace(".", "{stop}"))), options)
    expect transcript(cleaned) == transcript(dotted).replace(".", "{stop}")
    expect cleaned.vtt.replace("{stop}", ".") == dotted.vtt and cleaned.revisions.is_empty()
  }
}

// Any quotation mark closes a quote in some language, as “ does in German.
fn all_closers() -> List<Char> {
  ["Quotation_Mark", "Pe", "Pf", "Pi"].flat_map(chars_with) + ">＞".char_list()
}

test "the end of a sentence is never withdrawn, whatever quotes or brackets close it" {
  (sentence, later) = each(("we can ship.", "we can wait"), ("方案很好。", "方案不行"))
  for closer in all_closers() {
    for earlier in ["{sentence}{closer}", "{sentence}’{closer}\u{200f})"] {
      cleaned = clean(from_ann([earlier, later]), Options { max_revised_words: 10 })
      expect transcript(cleaned) == "Ann: {earlier} {later}"
    }
  }
}
