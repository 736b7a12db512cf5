// Shorthand for the tests that spell out a whole file and its answer.

import /captions { Cleaned, Options }
import /webvtt/reader
import ./meetings { stamp }

// A cue's start, end and text.
pub type Block = (Int, Int, Text)

pub fn clean(blocks: [Block], options: Options = Options {}) -> Cleaned {
  cues = blocks.map(((start, end, text)) => "\n{stamp(start)} --> {stamp(end)}\n{text}\n")
  captions.clean("WEBVTT\n{cues.join("")}", options)
}

pub fn transcript(cleaned: Cleaned) -> Text {
  cleaned.turns.map(turn => "{turn.speaker}: {turn.text}").join(" | ")
}

pub fn written(cleaned: Cleaned) -> List<Block> {
  reader.parse(cleaned.vtt).map(cue => {
    (cue.start, cue.end, "<v {cue.words[0].speaker}>{cue.words.map(word => word.text).join(" ")}")
  })
}

// Each revision's speaker, time, withdrawn words and replacement.
pub fn listed(cleaned: Cleaned) -> List<(Text, Int, Text, Text)> {
  cleaned.revisions.map(each => (each.speaker, each.start_ms, each.withdrawn, each.replacement))
}

// Adjoining cues of Ann's, of two seconds each.
pub fn from_ann(texts: [Text]) -> List<Block> {
  List.filled_by(texts.size, i => (i * 2000, i * 2000 + 2000, "<v Ann>{texts[i]}</v>"))
}

// Expects Ann's cues to give one turn, and no revision.
pub fn expect_turn(texts: [Text], max_revised_words: Int, turn: Str, dropped: Int) {
  cleaned = clean(from_ann(texts), Options { max_revised_words })
  expect transcript(cleaned) == "Ann: {turn}"
  expect cleaned.dropped_words == dropped and cleaned.revisions.is_empty()
}
