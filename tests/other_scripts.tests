// Whole files with brackets and punctuation in many scripts, and what each has to give.

import /captions { Options }
import ./blocks { clean, from_ann, transcript }

// Expects Ann's cues to give one turn, and no revision.
fn expect_turn(texts: [Text], max_revised_words: Int, turn: Str, dropped: Int) {
  cleaned = clean(from_ann(texts), Options { max_revised_words })
  expect transcript(cleaned) == "Ann: {turn}"
  expect cleaned.dropped_words == dropped and cleaned.revisions.is_empty()
}

test "words in brackets are kept, even if they begin like a tag" {
  text = each(
    "Das ist <völlig unverständlich> bis Freitag fertig.",
    "Xin chào <cười> các bạn <vỗ tay> cảm ơn",
    "Bon <bâillement> on continue.",
    "请看<b站>的视频",
  )
  expect_turn([text], 0, text, dropped: 0)
}

test "a real tag may have a speaker or a class in any script" {
  cleaned = clean([(0, 2000, "<v.loud Zoë>Das <c.größe>ist</c> <i>gut</i></v>")])
  expect transcript(cleaned) == "Zoë: Das ist gut"
}
