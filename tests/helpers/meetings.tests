// Makes up meetings and their files, for tests with generated input. It uses none of the library's
// code.

pub table Voice | speaker: Str | opening: Str       | closing: Str | label: Str {
  ann           | "Ann"        | "<v Ann>"          | "</v>"       | "Ann:"
  bob           | "Bob, R&D"   | "<v Bob, R&amp;D>" | "</v>"       | "Bob, R&D:"
  unnamed       | ""           | ""                 | ""           | "(unnamed):"
  other_ann     | "ann"        | "<v ann>"          | "</v>"       | "ann:"
}

// Tokens with the same `word` are spellings of one word.
pub table Token | text: Str  | word: Int | width: Int | ends_sentence: Bool {
  a             | "a"        | 1         | 1          | false
  a_stop        | "A."       | 1         | 2          | true
  a_quoted      | "“a?”"     | 1         | 4          | true
  bb            | "bb"       | 2         | 2          | false
  we_are        | "we're"    | 3         | 5          | false
  we_are_curly  | "We’re,"   | 3         | 6          | false
  were          | "were"     | 4         | 4          | false
  accent        | "é"        | 5         | 1          | false
  split_accent  | "e\u{301}" | 5         | 1          | false
  markup        | "<i>&"     | 6         | 4          | false
  han           | "会"       | 7         | 1          | false
  han_stop      | "会。"     | 7         | 2          | true
  han_comma     | "会，"     | 7         | 2          | false
}

pub fn Token.is_punctuated(self) -> Bool { @ends_sentence or self is (:we_are_curly | :han_comma) }

pub data Said { voice: Voice, token: Token, is_attached: Bool }
pub data Source { start: Int, end: Int, words: List<Said> }

// One meeting has few voices, words and times, so that repeats, ties and gaps at the limit are
// common. Its drafts pick from its own voices and tokens, which needn't all differ.
pub data Meeting { voices: [Voice; 3], tokens: [Token; 3], drafts: List<Draft> }
pub data Draft { delay: Delay, lag: Tick, length: Tick, words: List<(Pick, Pick)> }
pub type Pick = Int where 0 <= it <= 2
pub type Tick = Int where 0 <= it <= 4
pub type Delay = Int where -2 <= it <= 4

// Returns the cues in the file's order. One may start before the last, or end before it starts.
pub fn Meeting.sources(self) -> List<Source> {
  var sources = List<Source>(), beat = 2000
  for draft in @drafts {
    beat = max(beat + draft.delay * 250, 500)
    start = beat + [0, 0, 1, 100, 101][draft.lag]
    sources.push(Source { start, end: beat + (draft.length - 1) * 500, words: @words_of(draft) })
  }

  sources
}

fn Meeting.words_of(self, draft: Draft) -> List<Said> {
  var words = List<Said>()
  for (who, what) in draft.words {
    (voice, token) = (@voices[who], @tokens[what])
    is_attached =
      words.last() is some(last) and last.voice == voice and token.word == Token.han.word
    words.push(Said { voice, token, is_attached })
  }

  words
}

pub fn file_of(sources: [Source]) -> Text {
  var file = "WEBVTT\n"
  for source in sources {
    file.add("\n{stamp(source.start)} --> {stamp(source.end)}\n")
    for run in source.words.chunks_by(said => said.voice) {
      file.add("{run[0].voice.opening}{escaped(text_of(run))}{run[0].voice.closing}\n")
    }
  }

  file
}

pub fn text_of(words: [Said]) -> Text {
  words.map(said => "{if said.is_attached { "" } else { " " }}{said.token.text}").join("").trim()
}

pub fn escaped(text: Str) -> Text { text.replace("&", "&amp;").replace("<i>", "&lt;i&gt;") }

pub fn stamp(ms: Int) -> Text {
  clock = [ms / 3_600_000, ms / 60_000 % 60, ms / 1000 % 60].map(n => n.zero_pad(2)).join(":")
  "{clock}.{(ms % 1000).zero_pad(3)}"
}
