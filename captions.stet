// Turns rolling WebVTT meeting captions into steady ones, divided by speaker.

import ./cleanup/layout { Caption, Limits }
import ./cleanup/overlap { TrimmedCue }
import ./cleanup/pace { Passage }
import ./cleanup/schedule
import ./cleanup/timing
import ./speech { Millis }
import ./webvtt/reader { Fault, ReadError }
import ./webvtt/writer

pub data Options {
  max_line_length: Int = 42,  // This counts the characters that a person sees.
  max_lines: Int = 2,
  max_chars_per_second: Int = 20,  // A cue that's faster than this is listed.
  max_gap_ms: Millis = 500,        // Cues that are further apart than this don't adjoin.
}

// All that one person said before another spoke. The speaker is empty if the file named nobody.
pub data Turn { speaker: Text, start_ms: Millis, end_ms: Millis, text: Text }

pub data Cleaned {
  vtt: Text,
  turns: List<Turn>,
  fast_passages: List<Passage>,
  dropped_words: Int,
  backward_cues: Int,  // These ended before they started, so their words' times are a guess.
}

export fn default_options() -> Options { Options {} }

// Says what's wrong with the options, if anything.
export fn Options.problem(self) -> Text? {
  if @max_line_length < 1 { return "the line length must be at least 1" }
  if @max_lines < 1 { return "the number of lines must be at least 1" }
  if @max_chars_per_second < 1 { return "the reading speed must be at least 1" }
  if @max_gap_ms < 0 { return "the gap can't be negative" }
  none
}

export fn fault_message(fault: Fault) -> Text { fault.message }

// Cleans up a whole WebVTT file.
export fn clean(file: [u8], options: Options) -> Cleaned fails ReadError {
  require options.problem() is none

  cues = reader.parse(file)
  trimmed = overlap.remove(cues, options.max_gap_ms)
  limits = Limits { line_length: options.max_line_length, lines: options.max_lines }
  captions = steady_captions(trimmed, limits)

  Cleaned {
    vtt: writer.write(captions),
    turns: captions.chunks_by(caption => caption.speaker).map(turn_of),
    fast_passages: pace.fast_passages(captions, options.max_chars_per_second),
    dropped_words: cues.sum(cue => cue.words.size) - trimmed.sum(cue => cue.words.size),
    backward_cues: cues.count(cue => cue.end < cue.start),
  }
}

fn steady_captions(cues: [TrimmedCue], limits: Limits) -> List<Caption> {
  // All remaining words appear once, in order, under their original speaker.
  claim layout.shown_words(result) == cues.flat_map(cue => cue.words)
  claim every caption in result { layout.has_one_voice(caption) }

  claim every caption in result { layout.fits(caption.lines, limits) }
  claim schedule.is_playable(result)

  var captions = layout.lay_out(timing.time_words(cues), limits)
  schedule.settle(edit captions)
  captions
}

fn turn_of(captions: [Caption]) -> Turn {
  Turn {
    speaker: captions[0].speaker,
    start_ms: captions[0].start,
    end_ms: captions[captions.size - 1].end,
    text: layout.plain_text(captions),
  }
}
