// Reads the text of one cue: its voice tags, its other markup and its escapes.

import html
import unicode
import /speech { Speaker, Word }
import /text/splitting
import ./timestamp

type Tag = voice(Speaker) | voice_end | separator | decoration

// Returns a cue's words, each under the innermost voice that's open around it.
pub fn parse(text: Str) -> List<Word> {
  var reading = Reading {}
  for piece in text.split_inclusive('>') {
    (plain, tag) = cut_tag(piece)
    reading.pending.add(html.unescape(plain))
    if tag is some(found) { reading.apply(found) }
  }

  reading.flush()
  reading.words
}

// Text waits in `pending` until the voice changes, since a tag may stand in the middle of a word.
type Reading { words: List<Word> = [], voices: List<Speaker> = [], pending: Text = "" }

fn Reading.apply(edit self, tag: Tag) {
  match tag {
    :voice(speaker) => {
      @flush()
      @voices.push(speaker)
    }
    :voice_end => {
      @flush()
      _ = @voices.pop()
    }
    :separator => @pending.push(' ')
    :decoration => {}
  }
}

fn Reading.flush(edit self) {
  speaker: Speaker = @voices.last() else Frozen.of("")
  @words.append(splitting.split_words(speaker, @pending))
  @pending.clear()
}

// Cuts off the tag that a piece ends with, if any. A browser hides everything after any "<", which
// would lose the words of "x < 5" or "<inaudible>". So only a tag that we know counts as one.
// The search runs backward, or the "<v" in "u<v so <v Bob>" would swallow Bob's tag.
fn cut_tag(piece: Str) -> (Str, Tag?) {
  open = piece.strip_suffix(">") else return (piece, none)
  for at, byte in reverse open.bytes {
    if byte == '<' and parse_tag(open[at + 1..]) is some(tag) { return (open[..at], tag) }
  }

  (piece, none)
}

const name_ends = ascii_set(".< \t\n")

// Reads what stands between "<" and ">", such as "v.loud Ann Lee".
fn parse_tag(inside: Str) -> Tag? {
  is_time =
    inside.bytes.skip(0, timestamp.symbols) == inside.size and timestamp.parse(inside) is not none
  if is_time { return :decoration }

  name = inside[..(inside.bytes.find_in(name_ends) else inside.size)]

  // Only a speaker's name may hold a "<". Otherwise this is speech, as in "j <i or <inaudible>".
  if inside.starts_with("v<") or (name != "v" and inside.has('<')) { return none }

  if name == "v" { return :voice(voice_name(inside)) }
  if name == "/v" { return :voice_end }
  if holds_speech(name, inside) { return none }

  match name.trim_prefix("/") {
    "br" | "br/" | "rt" => :separator
    "b" | "c" | "i" | "u" | "font" | "lang" | "ruby" => :decoration
    else => none
  }
}

// In WebVTT, nothing follows a formatting tag's name but a language. Sources also write HTML's
// attributes and "<br />". Anything else was said, as in "a<b and c>d".
fn holds_speech(name: Str, inside: Str) -> Bool {
  match inside.words_n(3) {
    [_, "/"] => false
    [_, _] if name == "lang" => false
    [_, first, ..] => not (first[0].is_letter() and first.has('='))
    else => false
  }
}

fn voice_name(tag: Str) -> Speaker {
  annotation = tag.words_n(2).get(1) else ""
  Frozen.of(unicode.words(html.unescape(annotation)).join(" "))
}
