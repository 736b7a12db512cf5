// Checks that the captions keep up with the source, however long people talk at once.

import /captions { Options }
import /webvtt/cue_text
import /webvtt/reader
import ./helpers/blocks { Block, clean, written }
import ./helpers/meetings { Tick }

const next_item: Block = (61_000, 63_000, "<v Cy>Next item.")

fn words_of(blocks: [Block]) -> List<Text> {
  blocks.flat_map(block => cue_text.parse(block.2).map(word => "{word.speaker} {word.text}"))
}

test "the captions keep up with a minute of two people's cues that have no length" {
  sources =
    List.filled_by(240, i => (i * 250, i * 250, "<v {["Ann", "Bob"][i % 2]}>word{i}")) + [next_item]
  cues = written(clean(sources))
  expect cues.map(cue => cue.2) == sources.map(source => source.2)
  expect cues[240].0 <= 65_000
  for at, (start, end, _) in cues {
    expect end - start >= 200
    expect at == 240 or start <= sources[at].0 + 2000
  }
}

// Ann and Bob each have six cues of 28 words, and his start halfway through hers.
fn crosstalk() -> List<Block> {
  List.filled_by(12, i => {
    (name, letter) = [("Ann", "a"), ("Bob", "b")][i % 2]
    words = List.filled_by(28, n => "{letter}{(i / 2 * 28 + n).zero_pad(3)}")
    (i * 5000, i * 5000 + 10_000, "<v {name}>{words.join(" ")}")
  })
}

test "the captions keep up with a minute of crosstalk on one short line" {
  sources = crosstalk() + [next_item]
  cleaned = clean(sources, Options { max_line_length: 16, max_lines: 1 })
  cues = written(cleaned)
  expect words_of(cues) == words_of(sources) and words_of(cues).size == 338
  expect cues.last() is some((start, _, "<v Cy>Next item.")) and start <= 67_000

  for at, (start, end, text) in cues {
    is_fast = text.cut('>').1 is some(line) and line.size * 1000 > 20 * (end - start)
    expect cleaned.fast_passages.any(each => each.first_cue <= at + 1 <= each.last_cue) == is_fast
    expect end - start >= 200
  }
}

table Talkers | names: Str {
  ann         | "ann"
  bob         | "bob"
  both        | "ann bob"
  reversed    | "bob ann"
}

// The screen is updated every 300 ms, with a new word for each person who's talking.
test "a written cue starts before the update after its first word, however long cues stay up" (
  updates: List<Talkers>,
  share_cues: Bool,
  linger: Tick,
) {
  var blocks = List<Block>()
  for at, talkers in updates + [Talkers.ann] {
    lines = talkers.names.words().map(name => "<v {name}>{at}</v>")
    for part in lines.chunks(if share_cues { 2 } else { 1 }) {
      blocks.push((at * 300, (at + 1) * 300 + linger * 700, part.join("\n")))
    }
  }

  for cue in reader.parse(clean(blocks).vtt) {
    expect cue.words[0].text.to_int() == cue.start / 300
  }
}
