// Checks the written file against a plain model of the rules, on generated meetings.

import /captions { Options }
import /webvtt/reader
import /webvtt/timestamp

// There are few voices, words and times, so that repeats, ties and gaps at the limit are common.
type Voice = ann | bob
type Token = a | bb
type Tick = Int where 0 <= it <= 4
type Said = (Text, Text)
data Draft { delay: Tick, length: Tick, words: List<(Voice, Token)> }
data Source { start: Int, end: Int, words: List<Said> }

fn sources_of(drafts: [Draft]) -> List<Source> {
  var sources = List<Source>(), start = 1000
  for draft in drafts {
    start += draft.delay * 250
    words = draft.words.map(((voice, token)) => ("{voice.name}", "{token.name}"))
    sources.push(Source { start, end: start + (draft.length - 1) * 500, words })
  }

  sources
}

fn file_of(sources: [Source]) -> Text {
  var file = "WEBVTT\n"
  for source in sources {
    file.add("\n{timestamp.format(source.start)} --> {timestamp.format(source.end)}\n")
    for (name, word) in source.words { file.add("<v {name}>{word}</v>\n") }
  }

  file
}

fn words_in(vtt: Str) -> List<Said> {
  reader.parse(vtt).flat_map(cue => cue.words.map(word => ("{word.speaker}", word.text)))
}

// The part of a cue that scrolled up from the one before, or all of it if nothing did.
fn model_repeatable(sources: [Source], at: Size) -> [Said] {
  (above, words) = (sources[at - 1].words, sources[at].words)
  for size in reverse 1..=min(above.size, words.size) {
    if above.last_items(size) == words[..size] { return words[..size] }
  }

  words
}

fn model_overlap(sources: [Source], at: Size, name: Str) -> Int {
  earlier =
    sources[..at].find_last_where(source => source.words.any(said => said.0 == name)) else return 0
  allowed_gap = if earlier == at - 1 { 500 } else { 100 }
  if sources[at].start > sources[earlier].end + allowed_gap { return 0 }

  before = sources[earlier].words.filter(said => said.0 == name)
  now = model_repeatable(sources, at).filter(said => said.0 == name)
  var size = min(before.size, now.size)
  while before.last_items(size) != now.first_items(size) { size -= 1 }
  size
}

fn model_words(all: [Source]) -> List<Said> {
  sources = all.filter(source => not source.words.is_empty())
  var kept = List<Said>()
  for at, source in sources {
    for i, said in source.words {
      rank = source.words[..i].count(other => other.0 == said.0)
      if rank >= model_overlap(sources, at, said.0) { kept.push(said) }
    }
  }

  kept
}

test "the written file and the turns both have just the model's words" (
  drafts: List<Draft>,
  width: Tick,
) {
  sources = sources_of(drafts)
  cleaned = captions.clean(file_of(sources), Options { max_line_length: 1 + width * 2 })
  expected = model_words(sources)
  expect words_in(cleaned.vtt) == expected
  expect cleaned.dropped_words == sources.sum(source => source.words.size) - expected.size

  turns =
    expected.chunks_by(said => said.0).map(run => (run[0].0, run.map(said => said.1).join(" ")))
  expect cleaned.turns.map(turn => (turn.speaker, turn.text)) == turns
}

test "written cues are in order, have a length and keep to the limits" (
  drafts: List<Draft>,
  width: Tick,
  height: Tick,
) {
  options = Options { max_line_length: 2 + width, max_lines: 1 + height }
  vtt = captions.clean(file_of(sources_of(drafts)), options).vtt

  var last_start = 0
  for block in vtt.split_text("\n\n")[1..] {
    lines = block
      .replace("<v ann>", "")
      .replace("<v bob>", "")
      .replace("</v>", "")
      .lines()
      .map(line => "{line}")
    times = lines[1].split_text(" --> ").filter_map(timestamp.parse)
    expect last_start <= times[0] < times[1]
    expect 1 <= lines.size - 2 <= options.max_lines
    expect lines[2..].all(line => 1 <= line.size <= options.max_line_length)
    last_start = times[0]
  }
}

test "a conversation comes back exactly from a window that rolls over it" (
  voices: List<Voice>,
  window: Tick,
  linger: Tick,
) {
  script: List<Said> = List.filled_by(voices.size, i => ("{voices[i].name}", "word{i}"))
  sources = List.filled_by(script.size, i => Source {
    start: i * 300,
    end: (i + 1 + linger) * 300,
    words: script[..i + 1].last_items(1 + window * 2),
  })

  expect words_in(captions.clean(file_of(sources), Options {}).vtt) == script
}

// Every other word is unique, so there's only one conversation that the cues could be showing.
test "a conversation comes back exactly even if people repeat themselves" (
  remarks: List<(Voice, Voice, Token)>,
  shared_words: Tick,
  new_words: Tick,
  linger: Tick,
) {
  var script = List<Said>()
  for at, (voice, answerer, answer) in remarks {
    script.push(("{voice.name}", "word{at}"))
    script.push(("{answerer.name}", "{answer.name}"))
  }

  step = 1 + new_words
  sources = List.filled_by(script.size.ceil_div(step), i => Source {
    start: i * 300,
    end: (i + 1 + linger) * 300,
    words: script[max(0, i * step - 1 - shared_words)..min(script.size, (i + 1) * step)],
  })

  expect words_in(captions.clean(file_of(sources), Options {}).vtt) == script
}

type Flicker = Int where 0 <= it <= 100

// Each person has cues of their own, which come down a moment before their next goes up.
test "a conversation comes back exactly when people roll at once" (
  remarks: List<(Voice, Flicker)>,
  window: Tick,
) {
  script: List<Said> = List.filled_by(remarks.size, i => ("{remarks[i].0.name}", "word{i}"))
  sources = List.filled_by(script.size, i => {
    (voice, flicker) = remarks[i]
    others = remarks[i + 1..].find_where(remark => remark.0 == voice) else 0
    Source {
      start: i * 300,
      end: (i + 1 + others) * 300 - flicker,
      words: script[..i + 1].filter(said => said.0 == voice.name).last_items(2 + window),
    }
  })

  expect words_in(captions.clean(file_of(sources), Options {}).vtt) == script
}

table Talkers | names: Str {
  ann         | "ann"
  bob         | "bob"
  both        | "ann bob"
  reversed    | "bob ann"
}

// The screen is updated every 300 ms, with a new word for each person who's talking.
test "a written cue starts before the update after its first word, however long cues stay up" (
  updates: List<Talkers>,
  share_cues: Bool,
  linger: Tick,
) {
  var sources = List<Source>()
  for at, talkers in updates + [Talkers.ann] {
    words: List<Said> = talkers.names.words().map(name => ("{name}", "{at}"))
    for part in words.chunks(if share_cues { 2 } else { 1 }) {
      sources.push(Source { start: at * 300, end: (at + 1) * 300 + linger * 700, words: part })
    }
  }

  for cue in reader.parse(captions.clean(file_of(sources), Options {}).vtt) {
    expect cue.words[0].text.to_int() == cue.start / 300
  }
}
