fn heard(text: Str) -> Text {
  parse(text).map(word => "{word.speaker}:{word.text}").join(" ")
}

test "a voice tag names the speaker until it's closed" {
  expect heard("<v Ann>good\nmorning</v> [door]") == "Ann:good Ann:morning :[door]"
  expect heard("<v Ann>yes<v Bob>no</v>well") == "Ann:yes Bob:no Ann:well"
  expect heard("</v>who <v>knows") == ":who :knows"
}

test "a name leaves out classes and extra spaces, and has its escapes decoded" {
  expect heard("<v.loud.first \tAnn   Lee >hi") == "Ann Lee:hi"
  expect heard("<v Dr. Lee, R&amp;D <lab&gt;>hi") == "Dr. Lee, R&D <lab>:hi"
}

test "other tags are removed without dividing a word" {
  expect heard("un<b>believ</b>able<00:00:01.500><c.red> news</c>") == ":unbelievable :news"
  expect heard("<lang fr>oui</lang><br>yes") == ":oui :yes"
  expect heard(`<font color="red" size=2>a</font ><br />b<i class=x>c</i>`) == ":a :bc"
  expect heard("<ruby>WWW<rt>web</rt></ruby>") == ":WWW :web"
}

test "escapes are decoded once, and never become tags" {
  expect heard("&lt;v&#32;Bob&gt; &amp;lt; caf&eacute; it&#x27;s") == ":<v :Bob> :&lt; :café :it's"
  expect heard("R&D&nbsp;&#10;team&nbsp;") == ":R&D :team"
}

test "angle brackets that aren't a known tag stay as words" {
  expect heard("<v Ann>x < 5 or y > 3</v>") == "Ann:x Ann:< Ann:5 Ann:or Ann:y Ann:> Ann:3"
  expect heard("<inaudible> <5> <3 <i>ok</i> <very") == ":<inaudible> :<5> :<3 :ok :<very"
}

test "a bracket that's never closed doesn't swallow words, or the next speaker's tag" {
  expect heard("<v Ann>is a<b here\n<v Bob>yes") == "Ann:is Ann:a<b Ann:here Bob:yes"
  expect heard("<v Ann>if a <b then</v> [door]") == "Ann:if Ann:a Ann:<b Ann:then :[door]"
  expect heard("<v Ann>u<v so</v> x") == "Ann:u<v Ann:so :x"
  expect heard("j <i means <inaudible> ok") == ":j :<i :means :<inaudible> :ok"
}

test "speech between a less-than sign and a later greater-than sign is kept" {
  expect heard("if a<b and c>d stop") == ":if :a<b :and :c>d :stop"
  expect heard("<i see>") == ":<i :see>"
}

table Spoken | text: Str {
  word       | "think"
  number     | "5"
  sign       | "="
  stop       | "so."
  dash       | "-"
}

test "words in brackets are kept, whichever formatting tag they begin like" (
  first: Spoken,
  second: Spoken,
  rest: List<Spoken>,
) {
  name = each("b", "c", "i", "u", "br", "rt", "ruby", "lang", "font", "/b", "b.So")
  text = "x<{name} {([first, second] + rest).map(word => word.text).join(" ")}>y"
  expect speech.join_words(parse(text)) == text
}

const known_names: List<Text> = ["v", "b", "c", "i", "u", "br", "rt", "ruby", "lang", "font"]

// A name ends at a class or a space. Any other character makes it a longer name.
fn expect_kept_with(c: Char) {
  if c.is_space() or c is ('.' | '>') { return }

  for name in known_names {
    for inside in ["{name}{c}é", "/{name}{c}é", "{name}{c}x y", "é{c}é{name}"] {
      words = parse("<v Ann>a <{inside}> z")
      expect speech.join_words(words) == "a <{inside}> z"
      expect words.all(word => "{word.speaker}" == "Ann")
    }
  }
}

test "brackets keep their words and their speaker unless the whole name is known" (c: Char) {
  expect_kept_with(c)
}

test "that holds whichever ASCII or Latin character follows a known name" {
  for code in 0..0x250 {
    expect_kept_with(Char.of(u32(code)) else panic("it's no surrogate"))
  }
}
