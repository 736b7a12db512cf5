// Checks everything that `clean` returns against a plain model and against the written file, for
// varied spellings, speakers, times and options. Nothing else of the library is called, so a slip
// in one of its helpers can't be in the model too.

import /captions { Options, Turn }
import /cleanup/pace { Passage }
import /cleanup/revision_list { Revision }
import ./helpers/meetings {
  Draft, Meeting, Pick, Said, Source, Tick, Token, Voice, escaped, file_of, stamp, text_of,
}

type Small = Int where 1 <= it <= 14
type Gap = Int where 0 <= it <= 7
data Settings { width: Small, height: Tick, speed: Small, gap: Gap, show_names: Bool }

fn options_of(settings: Settings) -> Options {
  Options {
    max_line_length: settings.width,
    max_lines: 1 + settings.height,
    max_chars_per_second: settings.speed,
    max_gap_ms: [0, 1, 99, 100, 250, 500, 750, 1000][settings.gap],
    show_names: settings.show_names,
  }
}

// How many of a cue's first words scrolled up from the one before.
fn model_scrolled(sources: [Source], at: Size) -> Int {
  above = sources[at - 1].words.map(said => (said.voice, said.token.word))
  now = sources[at].words.map(said => (said.voice, said.token.word))
  for size in reverse 1..=min(above.size, now.size) {
    if above.last_items(size) == now[..size] { return size }
  }

  0
}

fn model_match(before: [Said], now: [Said]) -> Int {
  (ending, opening) = (before.map(said => said.token.word), now.map(said => said.token.word))
  var size = min(before.size, now.size)
  while ending.last_items(size) != opening.first_items(size) { size -= 1 }
  if size != 1 or before.size == 1 { return size }

  last = before[before.size - 1].token
  if last.ends_sentence and last != now[0].token { 0 } else { 1 }
}

// How a speaker's words in a cue carry on from their latest cue.
data Seam { repeats: Int = 0, withdrawn: List<Said> = [] }

fn model_seam(sources: [Source], at: Size, voice: Voice, options: Options) -> Seam {
  earlier = sources[..at].find_last_where(source => source.words.any(said => said.voice == voice))
    else return Seam {}
  allowed_gap = if earlier == at - 1 { options.max_gap_ms } else { min(options.max_gap_ms, 100) }
  if sources[at].start > sources[earlier].end + allowed_gap { return Seam {} }

  before = sources[earlier].words.filter(said => said.voice == voice)
  scrolled = model_scrolled(sources, at)
  repeatable = if scrolled > 0 { sources[at].words[..scrolled] } else { sources[at].words[..] }
  now = repeatable.filter(said => said.voice == voice)
  overlap = model_match(before, now)
  if overlap > 0 or scrolled > 0 { return Seam { repeats: overlap } }

  for size in 1..=min(options.max_revised_words, before.size) {
    seam = Seam {
      repeats: model_match(before[..before.size - size], now),
      withdrawn: before.last_items(size),
    }

    if seam.repeats >= 2 and not seam.withdrawn.any(said => said.token.ends_sentence) {
      return seam
    }
  }

  Seam {}
}

// A word that isn't overlap. It's on the source's screen until the last cue that repeats it ends.
data Kept { said: Said, appears: Int, leaves: Int }

// The meeting so far, as a reader who corrects it cue by cue would have it.
data Model { words: List<Kept> = [], dropped: Int = 0, revisions: List<Revision> = [] }

fn model_of(unsorted: [Source], options: Options) -> Model {
  sources = unsorted.filter(source => not source.words.is_empty()).sorted_by(source => source.start)
  var model = Model {}
  for at, source in sources {
    leaves = max(source.start, source.end)
    for i, said in source.words {
      seam = model_seam(sources, at, said.voice, options)
      rank = source.words[..i].count(other => other.voice == said.voice)
      if rank == 0 and not seam.withdrawn.is_empty() {
        for _ in seam.withdrawn { _ = model.words.remove(model.position(said.voice, 1)) }
        model.revisions.push(Revision {
          speaker: said.voice.speaker,
          start_ms: source.start,
          withdrawn: text_of(seam.withdrawn),
          replacement: text_of(source.words.filter(own => own.voice == said.voice)[seam.repeats..]),
        })
      }

      if rank >= seam.repeats {
        // A space stands in for punctuation that came too late to be written.
        is_parted = options.max_revised_words == 0
          and said.is_attached
          and source.words[i - 1].token.is_punctuated()
          and not model.words[model.position(said.voice, 1)].said.token.is_punctuated()
        spaced = Said { ..said, is_attached: said.is_attached and not is_parted }
        model.words.push(Kept { said: spaced, appears: source.start, leaves })
        continue
      }

      model.dropped += 1
      position = model.position(said.voice, seam.repeats - rank)
      edit word = model.words[position]
      word.leaves = max(word.leaves, leaves)
      if options.max_revised_words > 0 { word.said.token = said.token }
    }
  }

  model
}

// Where a speaker's word is, counting back from 1 for their last.
fn Model.position(self, voice: Voice, back: Int) -> Size {
  var at = @words.size
  for _ in 0..back {
    at = @words[..at].find_last_where(word => word.said.voice == voice) else panic("it was said")
  }

  at
}

// A word that the reader sees. If nobody said it, it's part of a label.
data Shown { voice: Voice, text: Text, width: Int, is_attached: Bool, said: Said? = none }

fn model_shown(words: [Said], show_names: Bool) -> List<Shown> {
  var shown = List<Shown>()
  for number, turn in words.chunks_by(said => said.voice).list() {
    voice = turn[0].voice
    is_labelled = show_names and (number > 0 or voice != :unnamed)
    if is_labelled {
      for text in voice.label.words() {
        shown.push(Shown { voice, text, width: text.size, is_attached: false })
      }
    }

    for at, said in turn {
      is_attached = said.is_attached and at > 0
      shown.push(Shown { voice, text: said.token.text, width: said.token.width, is_attached, said })
    }
  }

  shown
}

fn line_text(line: [Shown]) -> Text {
  line.map(word => "{if word.is_attached { "" } else { " " }}{word.text}").join("").trim()
}

// A cue of the written file.
data Written { number: Int, voice: Voice, start: Int, end: Int, lines: List<List<Shown>> }

// Reads the written file, and expects it to have just these words, in order, under their speakers.
fn read_back(vtt: Str, words: [Shown]) -> List<Written> {
  blocks = vtt.split_text("\n\n")
  expect blocks[0].trim_end() == "WEBVTT"

  var cues = List<Written>(), used = 0
  for at, block in blocks[1..] {
    cue = read_cue(block, at + 1, words[used..])
    used += cue.lines.sum(line => line.size)
    cues.push(cue)
  }

  expect used == words.size
  cues
}

fn read_cue(block: Str, number: Int, words: [Shown]) -> Written {
  rows = block.lines()
  (start, end) = (millis(rows[1][..12]), millis(rows[1][17..]))
  expect rows[0] == "{number}" and rows[1] == "{stamp(start)} --> {stamp(end)}"
  expect not words.is_empty()

  voice = words[0].voice
  text = rows[2..].join("\n")
  expect text.starts_with(voice.opening) and text.ends_with(voice.closing)

  var lines = List<List<Shown>>(), rest = words
  for row in text.trim_prefix(voice.opening).trim_suffix(voice.closing).split('\n') {
    var size = 1
    while size < rest.size and escaped(line_text(rest[..size])).size < row.size { size += 1 }
    line = rest[..size]
    expect row == escaped(line_text(line)) and line.all(word => word.voice == voice)
    lines.push(line)
    rest = rest[size..]
  }

  Written { number, voice, start, end, lines }
}

fn millis(time: Str) -> Int {
  fields = time.replace(".", "").split(':').filter_map(field => field.to_int())
  fields[0] * 3_600_000 + fields[1] * 60_000 + fields[2]
}

fn words_in(cues: [Written]) -> List<Said> {
  cues.flat_map(cue => cue.lines.flat_map(line => line.filter_map(word => word.said)))
}

fn width(line: [Shown]) -> Int { line.sum(word => word.width) + line_text(line).count(" ") }

fn model_turns(cues: [Written]) -> List<Turn> {
  cues.chunks_by(cue => cue.voice).map(run => Turn {
    speaker: run[0].voice.speaker,
    start_ms: run[0].start,
    end_ms: run.map(cue => cue.end).max() else panic("a run is never empty"),
    text: text_of(words_in(run)),
  })
}

fn model_passages(cues: [Written], speed: Int) -> List<Passage> {
  var runs = List<List<Written>>()
  for cue in cues.filter(each => each.lines.sum(width) * 1000 > speed * (each.end - each.start)) {
    goes_on = runs.last()?.last() is some(last)
      and (last.number + 1, last.voice, last.end) == (cue.number, cue.voice, cue.start)
    if goes_on { runs[runs.size - 1].push(cue) } else { runs.push([cue]) }
  }

  runs.map(run => {
    (first, last) = (run[0], run[run.size - 1])
    Passage {
      speaker: first.voice.speaker,
      first_cue: first.number,
      last_cue: last.number,
      start_ms: first.start,
      end_ms: last.end,
      chars_per_second: F64(run.sum(cue => cue.lines.sum(width)) * 1000)
        / F64(last.end - first.start),
      text: text_of(words_in(run)),
    }
  })
}

// A cue may only be over two seconds late if it couldn't have started sooner, even with every cue
// before it shown for a millisecond.
fn check_lateness(cues: [Written], words: [Kept]) {
  var soonest = List<Int>(), used = 0
  for at, cue in cues {
    waits = List.filled_by(at, i => soonest[i] + if cues[i].voice == cue.voice { 1 } else { 0 })
    soonest.push(max(words[used].appears, waits.max() else 0))
    cleared = words[..used + 1].map(word => word.leaves).max() else panic("a cue has a word")
    expect soonest[at] <= cue.start <= max(cleared + 2000, soonest[at])
    used += words_in([cue]).size
  }
}

// A cue may only end before its turn's first word if it has no room for the word that comes next.
fn check_labels(cues: [Written], options: Options) {
  for at, cue in cues {
    if not words_in([cue]).is_empty() { continue }

    longer = cue.lines[cue.lines.size - 1] + cues[at + 1].lines[0][..1]
    expect cue.lines.size == options.max_lines and width(longer) > options.max_line_length
  }
}

fn check_meeting(sources: [Source], options: Options) {
  cleaned = captions.clean(file_of(sources), options)
  model = model_of(sources, options)
  words = model.words
  cues = read_back(cleaned.vtt, model_shown(words.map(word => word.said), options.show_names))
  check_lateness(cues, words)
  check_labels(cues, options)
  for at, cue in cues {
    expect cue.start < cue.end and cue.lines.size <= options.max_lines
    expect cue.lines.all(line => line.size == 1 or width(line) <= options.max_line_length)
    for earlier in cues[..at] {
      expect cue.start >= if earlier.voice == cue.voice { earlier.end } else { earlier.start }
    }
  }

  expect cleaned.turns == model_turns(cues)
  expect cleaned.fast_passages == model_passages(cues, options.max_chars_per_second)
  expect cleaned.dropped_words == model.dropped and cleaned.revisions == model.revisions
  expect cleaned.backward_cues == sources.count(source => source.end < source.start)
}

test "the whole result agrees with the model and the written file" (
  meeting: Meeting,
  settings: Settings,
) {
  check_meeting(meeting.sources(), options_of(settings))
}

// With two people and two words, long repeats and scrolls that happen by chance are common.
test "the whole result agrees with them when two people only have two words" (
  drafts: List<Draft>,
  width: Small,
  height: Tick,
) {
  meeting = Meeting { voices: [:ann, :bob, :ann], tokens: [:a, :bb, :a], drafts }
  check_meeting(meeting.sources(), Options { max_line_length: width, max_lines: 1 + height })
}

type Revised = Int where 1 <= it <= 10

test "the whole result agrees with them when corrections are followed" (
  meeting: Meeting,
  settings: Settings,
  max_revised_words: Revised,
) {
  check_meeting(meeting.sources(), Options { ..options_of(settings), max_revised_words })
}

// A draft's words follow the last cue's, once a few are gone from each end of that.
data Edit { taken_back: Pick, scrolled: Pick, draft: Draft }

// Unrelated cues seldom share two words, so these have far more revisions, and chains of them.
test "the whole result agrees with them when each cue is an edit of the last" (
  voices: [Voice; 3],
  tokens: [Token; 3],
  edits: List<Edit>,
  settings: Settings,
  max_revised_words: Revised,
) {
  var drafts = List<Draft>(), words: List<(Pick, Pick)> = [(0, 0), (0, 1)]
  for each in edits {
    kept = words.first_items(max(2, words.size - each.taken_back))
    words = kept.last_items(max(2, kept.size - each.scrolled)) + each.draft.words.first_items(3)
    drafts.push(Draft { ..each.draft, words })
  }

  sources = Meeting { voices, tokens, drafts }.sources()
  check_meeting(sources, Options { ..options_of(settings), max_revised_words })
}

type Rounds = Int where 2 <= it <= 12

// A few cues over and over, on one short line, let any delay build up.
test "the captions keep up however long a meeting goes on the same way" (
  voices: [Voice; 3],
  tokens: [Token; 3],
  drafts: [Draft; 3],
  rounds: Rounds,
  width: Tick,
  show_names: Bool,
) {
  meeting = Meeting { voices, tokens, drafts: List.filled_by(rounds * 3, i => drafts[i % 3]) }
  check_meeting(meeting.sources(), Options { max_line_length: 1 + width, max_lines: 1, show_names })
}

test "every pair of spellings meets at a seam" {
  (last, first) = (each(Token.all), each(Token.all))
  lead: List<(Pick, Pick)> = each([], [(0, 0)])
  drafts: List<Draft> = [
    Draft { delay: 0, lag: 0, length: 3, words: lead + [(0, 1)] },
    Draft { delay: 4, lag: 0, length: 3, words: [(0, 2), (0, 1)] },
  ]
  meeting = Meeting { voices: [Voice.ann; 3], tokens: [:bb, last, first], drafts }
  check_meeting(meeting.sources(), Options { max_revised_words: each(0, 3) })
}
