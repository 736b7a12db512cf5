fn outline(file: [u8]) -> List<Text> {
  parse(file).map(cue => "{cue.start}-{cue.end} {cue.words.map(word => word.text).join(" ")}")
}

const every_part = """
  WEBVTT - weekly meeting
  Kind: captions

  STYLE
  ::cue(b) \{ color: red }

  REGION
  id:bottom scroll:up

  NOTE made by
  a --> machine

  intro/1
  00:01.000 --> 00:00:02.500 align:start region:bottom
  <v Ann>good
  morning</v>


  00:02.500-->00:04.000
  NOTE this
  draft --> final
  00:04.000 --> 00:05.000
  """

test "every part of a file is read, whatever its line endings" {
  file = "{each("", "\u{feff}")}{every_part.replace("\n", each("\n", "\r\n", "\r"))}"
  expect outline(file)
    == ["1000-2500 good morning", "2500-4000 NOTE this draft --> final", "4000-5000 "]
}

test "a file may have no cues" { expect parse(each("WEBVTT", "WEBVTT\n\n \n")).is_empty() }

test "a line of spaces doesn't end a cue" {
  expect outline("WEBVTT\n00:01.000 --> 00:02.000\n \nhello") == ["1000-2000 hello"]
}

test "a cue's last line is speech when nothing divides it from the next cue's times" {
  (text, words) = each((" \n5", "5"), ("a\n5", "a 5"), ("a\n \nb\n5", "a b 5"))
  expect outline("WEBVTT\n00:01.000 --> 00:02.000\n{text}\n00:02.000 --> 00:03.000")
    == ["1000-2000 {words}", "2000-3000 "]
}

test "cues are put in order of their starts, and ties stay as written" {
  file = "WEBVTT\n\n00:02.000 --> 00:09.000\nb\n\n00:02.000 --> 00:01.000\nc\n\n00:01.000 --> 00:02.000\na"
  expect outline(file) == ["1000-2000 a", "2000-9000 b", "2000-1000 c"]
}

test "a file that isn't WebVTT is refused" {
  expect parse(each("", "WEBVTTX", "1\n00:00:01,000 --> 00:00:02,000\nhi")) fails ReadError {
    line: 1,
    fault: :no_header,
  }
}

test "words are never skipped in silence" {
  cue = "WEBVTT\n\n00:01.000 --> 00:02.000\nhi\n"
  expect parse("{cue}\nlost words\n") fails ReadError { line: 6, fault: :stray_text }
  expect parse(
    "{cue}{each("00:02.000 --> soon", "-00:02.000 --> 00:03.000")}\nhi"
  ) fails ReadError { line: 5, fault: :bad_timing }

  var latin_1 = copy cue.bytes
  latin_1.push(0xe9)
  expect parse(latin_1) fails ReadError { line: 5, fault: :not_utf8 }
}

test "a cue's number isn't speech, even if only a line of spaces comes before it" {
  file = "WEBVTT\n\n1\n00:00.000 --> 00:01.000\nthe price is\n \n2\n00:01.000 --> 00:02.000\nfair"
  expect outline(file) == ["0-1000 the price is", "1000-2000 fair"]
}

table Divider | text: Str {
  empty       | "\n"
  space       | " \n"
  tab         | "\t\n"
  several     | " \n\n  \n"
}

table CueName | text: Str {
  unnamed     | ""
  number      | "12\n"
  id          | "3f2a/12-0\n"
  words       | "the end\n"
}

table Body     | text: Str | words: Str {
  plain        | "a"       | "a"
  digits       | "a\n5"    | "a 5"
  begins_blank | " \n5"    | "5"
  ends_blank   | "a\n "    | "a"
  has_blank    | "a\n \nb" | "a b"
}

test "the words are the same however the cues are divided and named, and however the file ends" (
  cues: List<(Divider, CueName, Body)>,
) {
  blocks = cues.map(((divider, name, body)) => {
    "{divider.text}{name.text}00:01.000 --> 00:02.000\n{body.text}\n"
  })

  ending = each("", "\n", "\n ", "\n\n")
  expect outline("WEBVTT\n{blocks.join("").trim_suffix("\n")}{ending}")
    == cues.map(((_, _, body)) => "1000-2000 {body.words}")
}

test "a mistyped arrow under the header is refused" {
  file = "WEBVTT\n00:00:00.000 -> 00:00:02.000\n<v Ann>Do not ship."
  expect parse(file) fails ReadError { line: 2, fault: :bad_timing }
}

test "a mistyped arrow under a cue's words is refused" {
  first = "00:00:00.000 --> 00:00:02.000\n<v Ann>Do not ship."
  file = "WEBVTT\n\n{first}\n00:00:03.000 -> 00:00:04.000\n<v Bob>Okay."
  expect parse(file) fails ReadError { line: 5, fault: :bad_timing }
}

test "an arrow that isn't between a cue's times is speech" {
  text = each(
    "10:00 -> 11:00 works",
    "00:03.000 -> 11:00",
    "10:00 -> 00:04.000",
    "00:03.000 -> 00:04.0000",
    "00:03.000 - 00:04.000",
    "00:03.000 > 00:04.000",
    "from 00:03.000 -> 00:04.000",
  )
  expect outline("WEBVTT\n\n00:00.000 --> 00:02.000\n{text}") == ["0-2000 {text}"]
}

// The lines above a cue's times.
table Place  | above: Str {
  header     | "WEBVTT\n"
  metadata   | "WEBVTT\nKind: captions\n"
  new_block  | "WEBVTT\n\n"
  named      | "WEBVTT\n\n12\n"
  style      | "WEBVTT\n\nSTYLE\n::cue \{ color: red }\n"
  region     | "WEBVTT\n\nREGION\n"
  after_note | "WEBVTT\n\nNOTE a\n\n"
  empty_cue  | "WEBVTT\n\n00:01.000 --> 00:02.000\n"
  words      | "WEBVTT\n\n00:01.000 --> 00:02.000\nNOTE a\n"
  spaces     | "WEBVTT\n\n00:01.000 --> 00:02.000\na\n \n2\n"
}

table Dash   | text: Str {
  hyphen     | "-"
  en         | "–"
  em         | "—"
  minus      | "−"
  unbroken   | "\u{2011}"
  full_width | "－"
}

table Space | text: Str {
  absent    | ""
  space     | " "
  several   | " \t "
  no_break  | "\u{a0}"
}

table Time | text: Str {
  full     | "00:00:03.000"
  short    | "00:03.000"
  loose    | "0:0:3,000"
}

table Sequel | text: Str {
  file_end   | ""
  words      | "\nOkay."
  settings   | " align:start\nOkay."
  same_line  | ", okay"
  next_cue   | "\n00:05.000 --> 00:06.000\nOkay."
}

test "wherever a cue's times stand, any other arrow is refused and its line is named" (
  place: Place,
  times: [Time; 2],
  first_dash: Dash,
  more_dashes: List<Dash>,
  spaces: [Space; 4],
  sequel: Sequel,
) {
  arrow = "{first_dash.text}{more_dashes.map(dash => dash.text).join("")}{spaces[2].text}>"
  if arrow == "-->" { return }

  line = "{spaces[0].text}{times[0].text}{spaces[1].text}{arrow}{spaces[3].text}{times[1].text}"
  expect parse("{place.above}{line}{sequel.text}") fails error
    and error == ReadError { line: place.above.count("\n") + 1, fault: :bad_timing }
}

test "a note may hold times with another arrow" {
  note = "NOTE moved\n00:03.000 {each(Dash.all).text}> 00:04.000\nby hand"
  expect outline("WEBVTT\n\n{note}\n00:05.000 --> 00:06.000\na") == ["5000-6000 a"]
}
