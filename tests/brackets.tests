// Whole files with words in angle brackets, which are kept unless they're a tag.

import ./helpers/blocks { clean, expect_turn, transcript }

test "words in brackets are kept, even if they begin like a tag" {
  text = each(
    "Das ist <völlig unverständlich> bis Freitag fertig.",
    "Xin chào <cười> các bạn <vỗ tay> cảm ơn",
    "Bon <bâillement> on continue.",
    "请看<b站>的视频",
  )
  expect_turn([text], 0, text, dropped: 0)
}

test "a real tag may have a speaker or a class in any script" {
  cleaned = clean([(0, 2000, "<v.loud Zoë>Das <c.größe>ist</c> <i>gut</i></v>")])
  expect transcript(cleaned) == "Zoë: Das ist gut"
}
