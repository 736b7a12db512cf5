import /text/invisible { visible }

// The spellings on one line are the same word, and no two lines are.
const word_list = """
  we're We’re “WE'RE,”
  were Were were.
  we'll
  well "Well…"
  can't
  cant
  dogs' dogs’
  dogs
  'em ’em
  em
  re-sign
  resign
  résumé re\u{301}sume\u{301} RÉSUMÉ
  resume
  qué ¿Qué? ¡qué!
  straße STRASSE „Straße“
  да «Да»;
  了 了。 「了」、
  5 5. 5,
  .5
  -5
  5%
  1.5
  1,5
  1:5
  15
  c C:
  C#
  C++
  U.S.
  us
  ?
  ...
  "
  """

test "spellings match exactly when they're the same word" {
  groups = word_list.lines()
  for i, group in groups {
    for j, other_group in groups {
      for word in group.words() {
        for other in other_group.words() {
          expect (match_key(word) == match_key(other)) == (i == j)
        }
      }
    }
  }
}

test "no character inside a word is ignored, unless it's invisible" (c: Char) {
  expect (match_key("a{c}b") == match_key("ab")) == visible("{c}").is_empty()
}

test "in any script, only punctuation is ignored at the edge of a word" {
  for code in 0..=0x10ffff {
    c = Char.of(u32(code)) else continue
    if bare_word("{c}a{c}") != "{c}a{c}" {
      expect unicode.category(c).name.ends_with("punctuation")
    }
  }
}
