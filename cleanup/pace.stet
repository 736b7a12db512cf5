// Finds the passages that go by too fast to read.

import /speech { Millis }
import ./layout { Caption }

// A run of one speaker's cues, with no gaps, that are all too fast.
pub data Passage {
  speaker: Text,
  first_cue: Int,  // Cues are numbered as in the written file, from 1.
  last_cue: Int,
  start_ms: Millis,
  end_ms: Millis,
  chars_per_second: F64,
  text: Text,
}

pub fn fast_passages(captions: [Caption], max_rate: Int) -> List<Passage> {
  claim lists_just_the_fast(result, captions, max_rate)
  claim are_quoted_in_order(result, captions)

  var passages = List<Passage>(), at: Size = 0
  while at < captions.size {
    // The passages so far all end before this caption, so a new one can't share a cue with them.
    invariant at <= captions.size and every passage in passages { passage.last_cue <= at }
    decreases captions.size - at

    size = fast_run_size(captions[at..], max_rate)
    if size > 0 { passages.push(passage_of(captions[at..at + size], at + 1)) }
    at += max(size, 1)
  }

  passages
}

pub spec fn lists_just_the_fast(passages: [Passage], captions: [Caption], max_rate: Int) -> Bool {
  every at, caption in captions { is_listed(passages, at + 1) == exceeds(caption, max_rate) }
}

// Each passage leads a reader to the right place, and no cue is in two of them.
pub spec fn are_quoted_in_order(passages: [Passage], captions: [Caption]) -> Bool {
  every at, passage in passages {
    quotes_its_cues(passage, captions)
      and every i in 0..at { passages[i].last_cue < passage.first_cue }
  }
}

// A passage's cues exist, and it has their speaker, their times and their words.
spec fn quotes_its_cues(passage: Passage, captions: [Caption]) -> Bool {
  if not (1 <= passage.first_cue <= passage.last_cue <= captions.size) { return false }

  run = captions[passage.first_cue - 1..passage.last_cue]
  passage.start_ms == run[0].start
    and passage.end_ms == run[run.size - 1].end
    and passage.text == speech.joined(layout.spoken_words(run))
    and every caption in run { passage.speaker == caption.speaker }
}

spec fn is_listed(passages: [Passage], cue: Int) -> Bool {
  any passage in passages { passage.first_cue <= cue <= passage.last_cue }
}

spec fn exceeds(caption: Caption, max_rate: Int) -> Bool {
  caption.lines.sum(line => layout.line_width(line)) * 1000
    > max_rate * (caption.end - caption.start)
}

fn fast_run_size(captions: [Caption], max_rate: Int) -> Size {
  require not captions.is_empty()
  claim result <= captions.size and every i in 0..result { exceeds(captions[i], max_rate) }
  claim every caption in captions[..result] { caption.speaker == captions[0].speaker }
  claim result > 0 or not exceeds(captions[0], max_rate)

  for at, caption in captions {
    if not is_too_fast(caption, max_rate) { return at }
    if at > 0 and not runs_into(captions[at - 1], caption) { return at }
  }

  captions.size
}

fn runs_into(first: Caption, second: Caption) -> Bool {
  first.speaker == second.speaker and first.end == second.start
}

fn is_too_fast(caption: Caption, max_rate: Int) -> Bool {
  claim result == exceeds(caption, max_rate)

  i128(character_count(caption)) * 1000 > i128(max_rate) * i128(caption.end - caption.start)
}

// A label and the spaces within a line count, and the voice tag doesn't.
fn character_count(caption: Caption) -> Int {
  claim result == caption.lines.sum(line => layout.line_width(line))

  caption.lines.sum(line => line[0].width() + line[1..].sum(word => word.added_width()))
}

fn passage_of(run: [Caption], first_cue: Int) -> Passage {
  claim result.first_cue == first_cue and result.last_cue == first_cue + run.size - 1

  (start_ms, end_ms) = (run[0].start, run[run.size - 1].end)
  Passage {
    speaker: run[0].speaker,
    first_cue,
    last_cue: first_cue + run.size - 1,
    start_ms,
    end_ms,
    chars_per_second: F64(run.sum(character_count)) * 1000.0 / F64(end_ms - start_ms),
    text: layout.plain_text(run),
  }
}
