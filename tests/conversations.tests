// Rolls cues over a known conversation, and checks that just that conversation comes back.

import /webvtt/reader
import ./helpers/blocks { Block, clean }
import ./helpers/meetings { Tick }

// A script is a list of these lines, which each have one word in its speaker's voice tag.
fn line(is_bob: Bool, word: Str) -> Text { "<v {if is_bob { "Bob" } else { "Ann" }}>{word}</v>" }

fn script_of(blocks: [Block]) -> List<Text> {
  reader.parse(clean(blocks).vtt)
    .flat_map(cue => cue.words.map(word => "<v {word.speaker}>{word.text}</v>"))
}

test "a conversation comes back exactly from a window that rolls over it" (
  is_bob: List<Bool>,
  window: Tick,
  linger: Tick,
) {
  script = List.filled_by(is_bob.size, i => line(is_bob[i], "word{i}"))
  blocks = List.filled_by(script.size, i => {
    (i * 300, (i + 1 + linger) * 300, script[..i + 1].last_items(1 + window * 2).join("\n"))
  })

  expect script_of(blocks) == script
}

data Exchange { bob_asks: Bool, bob_answers: Bool, is_yes: Bool }

// Every other word is unique, so there's only one conversation that the cues could be showing.
test "a conversation comes back exactly even if people repeat themselves" (
  exchanges: List<Exchange>,
  shared_words: Tick,
  new_words: Tick,
  linger: Tick,
) {
  var script = List<Text>()
  for at, exchange in exchanges {
    script.push(line(exchange.bob_asks, "word{at}"))
    script.push(line(exchange.bob_answers, if exchange.is_yes { "yes" } else { "no" }))
  }

  step = 1 + new_words
  blocks = List.filled_by(script.size.ceil_div(step), i => {
    shown = script[max(0, i * step - 1 - shared_words)..min(script.size, (i + 1) * step)]
    (i * 300, (i + 1 + linger) * 300, shown.join("\n"))
  })

  expect script_of(blocks) == script
}

type Flicker = Int where 0 <= it <= 100
data Remark { is_bob: Bool, flicker: Flicker }

// Each person has cues of their own, which come down a moment before their next goes up.
test "a conversation comes back exactly when people roll at once" (
  remarks: List<Remark>,
  window: Tick,
) {
  var script = List<Text>(), blocks = List<Block>(), own_lines = Map<Bool, List<Text>>()
  for at, remark in remarks {
    script.push(line(remark.is_bob, "word{at}"))
    edit own = own_lines.get_or_insert(remark.is_bob, [])
    own.push(script[at])

    others = remarks[at + 1..].find_where(later => later.is_bob == remark.is_bob) else 0
    end = (at + 1 + others) * 300 - remark.flicker
    blocks.push((at * 300, end, own.last_items(2 + window).join("\n")))
  }

  expect script_of(blocks) == script
}
