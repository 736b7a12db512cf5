// Plays a recognizer that takes words back, and checks that the reader gets just what it meant.

import /captions { Options }
import /cleanup/revision_list { Revision }
import ./helpers/blocks { Block, clean }
import ./helpers/meetings { Pick, Tick }

// One person's line loses words at its end, scrolls some off its start, and then gains new ones.
data Update {
  is_bob: Bool,
  taken_back: Tick,
  scrolled: Pick,
  added: Tick,
  delay: Tick,
  linger: Tick,
}

// Every word is a different number, so there's only one thing that the cues could mean.
data Line { name: Text, words: List<Int> }
data Screen { start: Int, end: Int, lines: List<Line> }

data Recording {
  screens: List<Screen> = [],
  withdrawn: List<Int> = [],
  revisions: List<Revision> = [],
}

fn spelled(words: [Int]) -> Text { words.map(word => "w{word}").join(" ") }

// Each cue shows either both people's lines, or just the one that changed.
fn record(updates: [Update], share_cues: Bool) -> Recording {
  var lines = [Line { name: "Ann", words: [1, 2] }, Line { name: "Bob", words: [3, 4] }]
  var recording = Recording {}, start = 0, next_word = 5
  for shown in lines.chunks(if share_cues { 2 } else { 1 }) { recording.show(0, 0, shown) }

  for update in updates {
    start += update.delay * 400
    who = if update.is_bob { 1 } else { 0 }
    before = lines[who].words
    kept = max(2, before.size - update.taken_back)
    added = List.filled_by(update.added, i => next_word + i)
    next_word += added.size
    if kept < before.size {
      recording.withdrawn.extend(before[kept..])
      recording.revisions.push(Revision {
        speaker: lines[who].name,
        start_ms: start,
        withdrawn: spelled(before[kept..]),
        replacement: spelled(added),
      })
    }

    lines[who].words = before[min(update.scrolled, kept - 2)..kept] + added
    shown = if share_cues { lines[..] } else { lines[who..who + 1] }
    recording.show(start, start + update.linger * 900, shown)
  }

  recording
}

// Adds a cue, and leaves each of its speakers' latest up until then, so that they adjoin.
fn Recording.show(edit self, start: Int, end: Int, lines: [Line]) {
  for line in lines {
    latest = @screens.find_last_where(screen => screen.lines.any(each => each.name == line.name))
    if latest is some(at) { @screens[at].end = max(@screens[at].end, start) }
  }

  @screens.push(Screen { start, end, lines })
}

fn blocks_without(screens: [Screen], hidden: [Int]) -> List<Block> {
  screens.map(screen => {
    lines = screen.lines.map(line => {
      "<v {line.name}>{spelled(line.words.filter(word => not hidden.has(word)))}"
    })

    (screen.start, screen.end, lines.join("\n"))
  })
}

test "a meeting is written and timed as though no cue had shown its withdrawn words" (
  updates: List<Update>,
  share_cues: Bool,
  width: Tick,
  show_names: Bool,
) {
  recording = record(updates, share_cues)
  options = Options {
    max_line_length: 2 + width * 4,
    max_lines: 1,
    max_chars_per_second: 6,
    show_names,
  }

  cleaned =
    clean(blocks_without(recording.screens, []), Options { ..options, max_revised_words: 4 })
  meant = clean(blocks_without(recording.screens, recording.withdrawn), options)
  expect cleaned.vtt == meant.vtt and cleaned.turns == meant.turns
  expect cleaned.fast_passages == meant.fast_passages
  expect cleaned.revisions == recording.revisions
}
