// Turns rolling WebVTT meeting captions into steady ones, divided by speaker.

import ./cleanup/corrections { CorrectedCue }
import ./cleanup/deadlines
import ./cleanup/labels
import ./cleanup/layout { Caption, Limits }
import ./cleanup/overlap { Reach, TrimmedCue }
import ./cleanup/pace { Passage }
import ./cleanup/revision_list { Revision }
import ./cleanup/schedule
import ./cleanup/spacing
import ./cleanup/timing
import ./speech { Cue, Millis, Speaker, Word }
import ./webvtt/reader { Fault, ReadError }
import ./webvtt/writer

pub data Options {
  max_line_length: Int = 42,  // This counts the characters that a person sees.
  max_lines: Int = 2,
  max_chars_per_second: Int = 20,  // A cue that's faster than this is listed.
  max_gap_ms: Millis = 500,        // Cues that are further apart than this don't adjoin.
  max_revised_words: Int = 0,      // Above 0, the recognizer's corrections are followed.
  show_names: Bool = false,        // Each turn's captions begin with its speaker's name.
}

// All that one person said before another spoke. The speaker is empty if the file named nobody.
pub data Turn { speaker: Text, start_ms: Millis, end_ms: Millis, text: Text }

pub data Cleaned {
  vtt: Text,
  turns: List<Turn>,
  fast_passages: List<Passage>,
  revisions: List<Revision>,
  dropped_words: Int,
  backward_cues: Int,  // These ended before they started, so their words' times are a guess.
}

export fn default_options() -> Options { Options {} }

// Says what's wrong with the options, if anything.
export fn Options.problem(self) -> Text? {
  claim (result is none)
    == (@max_line_length > 0
      and @max_lines > 0
      and @max_chars_per_second > 0
      and @max_gap_ms >= 0
      and 0 <= @max_revised_words <= 10)

  if @max_line_length < 1 { return "the line length must be at least 1" }
  if @max_lines < 1 { return "the number of lines must be at least 1" }
  if @max_chars_per_second < 1 { return "the reading speed must be at least 1" }
  if @max_gap_ms < 0 { return "the gap can't be negative" }
  if @max_revised_words is not 0..=10 { return "the number of revised words must be from 0 to 10" }
  none
}

export fn fault_message(fault: Fault) -> Text { fault.message }

// Cleans up a whole WebVTT file.
export fn clean(file: [u8], options: Options) -> Cleaned fails ReadError {
  require options.problem() is none

  // A file is refused exactly when the reader refuses it, and for the reader's reason.
  claim if reader.parse(file) fails error { fails error } else { succeeds }

  // The file, the turns and the passages all come from the same captions, which keep the rules.
  // - Reading and writing WebVTT's text are only tested.
  claim if succeeds and reader.parse(file) returns cues {
    any captions: List<Caption> {
      keep_the_rules(captions, spoken(cues), options)
        and result.vtt == writer.write(captions)
        and are_turns_of(result.turns, captions)
        and pace.lists_just_the_fast(result.fast_passages, captions, options.max_chars_per_second)
        and pace.are_quoted_in_order(result.fast_passages, captions)
    }
  }

  // Every repeat is counted as dropped, and nothing else is.
  claim if succeeds and reader.parse(file) returns cues {
    overlap.kept_words(spoken(cues), reach_of(options)).size + result.dropped_words
      == cues.sum(cue => cue.words.size)
  }

  // Each speaker's revisions are all listed under their name, in order, and nothing else is.
  claim if succeeds and reader.parse(file) returns cues {
    every speaker: Speaker {
      revision_list.listed(result.revisions, speaker)
        == revision_list.revisions_of(spoken(cues), spoken(cues).size, speaker, reach_of(options))
    }
  }

  // A cue of no length isn't backward.
  claim if succeeds and reader.parse(file) returns cues {
    result.backward_cues + cues.count(cue => cue.start <= cue.end) == cues.size
  }

  var cues = reader.parse(file)
  backward_cues = cues.count(cue => cue.end < cue.start)
  cues.retain(cue => not cue.words.is_empty())

  trimmed = overlap.remove(cues, reach_of(options))
  proof sizes_add_up(trimmed)
  dropped_words = cues.sum(cue => cue.words.size) - trimmed.sum(cue => cue.words.size)
  revisions = revision_list.list_revisions(trimmed)
  prove every speaker: Speaker {
    revision_list.listed(revisions, speaker)
      == revision_list.revisions_of(cues, cues.size, speaker, reach_of(options))
  } by {
    revision_list.quotes_the_source(cues, trimmed, speaker, reach_of(options))
  }

  corrected = corrections.apply(cues, trimmed, reach_of(options))
  captions = steady_captions(corrected, options)

  Cleaned {
    vtt: writer.write(captions),
    turns: captions.chunks_by(caption => caption.speaker).map(turn_of),
    fast_passages: pace.fast_passages(captions, options.max_chars_per_second),
    revisions,
    dropped_words,
    backward_cues,
  }
}

fn reach_of(options: Options) -> Reach {
  // The claims of `clean` call this too, so they rest on this one.
  claim result.max_gap == options.max_gap_ms and result.max_revised == options.max_revised_words

  Reach { max_gap: options.max_gap_ms, max_revised: options.max_revised_words }
}

fn limits_of(options: Options) -> Limits {
  Limits { line_length: options.max_line_length, lines: options.max_lines }
}

// The rules pass over a cue with no words, as if it weren't in the file.
spec fn spoken(cues: [Cue]) -> [Cue] { cues.filter(cue => cue.words.size > 0) }

// Rules 1 to 5, 8 and 9 of NOTES.md, under the caller's options.
spec fn keep_the_rules(captions: [Caption], cues: [Cue], options: Options) -> Bool {
  shows_just(captions, corrections.written_words(cues, reach_of(options)), options)
    and schedule.is_playable(captions)
    and every caption in captions {
      layout.has_one_voice(caption)
        and 1 <= caption.lines.size <= options.max_lines
        and every line in caption.lines { layout.fits_line(line, options.max_line_length) }
    }
}

// The captions have these words, kept apart, and their turns' labels if those are wanted. They have
// nothing else.
spec fn shows_just(captions: [Caption], said: [Word], options: Options) -> Bool {
  shown = layout.shown_words(captions)
  spaced = spacing.spaced(said, reach_of(options))
  shown == (if options.show_names { labels.labelled(spaced) } else { spaced })
    and labels.keeps_the_speech(shown, said)
    and labels.names_who_follows(shown)
}

// There's one turn for each run of one speaker's captions, with its times and all of its words.
spec fn are_turns_of(turns: [Turn], captions: [Caption]) -> Bool {
  runs = captions.chunks_by(caption => caption.speaker)
  turns.size == runs.size and every at, turn in turns { is_turn_of(turn, runs[at]) }
}

spec fn is_turn_of(turn: Turn, run: [Caption]) -> Bool {
  run.first() is some(first)
    and run.last() is some(last)
    and turn.speaker == first.speaker
    and turn.start_ms == first.start
    and turn.end_ms == last.end
    and turn.text == speech.joined(layout.spoken_words(run))
}

proof fn sizes_add_up(cues: [TrimmedCue]) {
  claim cues.flat_map(cue => cue.words).size == cues.sum(cue => cue.words.size)
}

fn steady_captions(cues: [CorrectedCue], options: Options) -> List<Caption> {
  require every cue in cues {
    every word in cue.words { not word.is_label }
  }

  // All remaining words appear once, in order, under their original speaker.
  claim shows_just(result, cues.flat_map(cue => cue.words), options)
  claim every caption in result { layout.has_one_voice(caption) }

  claim every caption in result { layout.fits(caption.lines, limits_of(options)) }
  claim schedule.is_playable(result)

  var words = timing.time_words(cues)
  spacing.keep_apart(edit words, reach_of(options))
  proof labels.labels_do_no_harm(timing.untimed(words))
  if options.show_names { words = labels.add(words) }

  var captions = layout.lay_out(words, limits_of(options))
  windows = deadlines.caption_windows(captions, cues)
  schedule.settle(edit captions, windows)
  captions
}

fn turn_of(captions: [Caption]) -> Turn {
  claim is_turn_of(result, captions)

  Turn {
    speaker: captions[0].speaker,
    start_ms: captions[0].start,
    end_ms: captions[captions.size - 1].end,
    text: layout.plain_text(captions),
  }
}
