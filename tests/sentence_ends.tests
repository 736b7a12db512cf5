// Checks the end of a sentence against Unicode's own lists of marks, in every rule that it's in.

import unicode
import /captions { Options }
import ./blocks { clean, from_ann, transcript }

pub fn chars_with(property: Str) -> List<Char> {
  ranges = unicode.property_ranges(property) else panic("Unicode has no {property}")
  var chars = List<Char>()
  for range in ranges.chunks(2) {
    for code in range[0]..=range[1] { chars.push(Char.of(u32(code)) else continue) }
  }

  chars
}

// Unicode's list lacks the ellipsis, and marks of Greek, Armenian, Hebrew, Tibetan, Coptic and
// Medefaidrin.
pub fn all_stops() -> List<Char> {
  others = "…\u{37e}\u{55c}\u{55e}\u{5c3}\u{f0d}\u{f0e}\u{2cfe}\u{16e9a}"
  (chars_with("Sentence_Terminal") + others.char_list()).sorted()
}

// In turn: a revision, a late mark, a one-word match, a space for a mark, and a break between cues.
const scenes: List<List<Text>> = [
  ["we can ship.", "we can wait"],
  ["we can ship", "we can ship. Not yet"],
  ["did I say no.", "No, I said yes"],
  ["不", "不.要"],
  ["a bb cc dd. e ff gg hh ii jj"],
]

test "any script's full stop, question mark or exclamation mark counts as a dot does" {
  texts = each(scenes)
  options = Options { max_line_length: 15, max_lines: 1, max_revised_words: each(0, 3) }
  dotted = clean(from_ann(texts), options)
  for stop in all_stops() {
    cleaned = clean(from_ann(texts.map(text => text.replace(".", "{stop}"))), options)
    expect transcript(cleaned) == transcript(dotted).replace(".", "{stop}")
    expect cleaned.vtt.replace("{stop}", ".") == dotted.vtt and cleaned.revisions.is_empty()
  }
}

// Any quotation mark closes a quote in some language, as “ does in German.
fn all_closers() -> List<Char> {
  ["Quotation_Mark", "Pe", "Pf", "Pi"].flat_map(chars_with) + ">＞".char_list()
}

test "the end of a sentence is never withdrawn, whatever quotes or brackets close it" {
  (sentence, later) = each(("we can ship.", "we can wait"), ("方案很好。", "方案不行"))
  for closer in all_closers() {
    for earlier in ["{sentence}{closer}", "{sentence}’{closer}\u{200f})"] {
      cleaned = clean(from_ann([earlier, later]), Options { max_revised_words: 10 })
      expect transcript(cleaned) == "Ann: {earlier} {later}"
    }
  }
}
