// Checks that marks which nobody can see, such as &lrm;, change nothing that anybody can.

import /captions { Options }
import ./helpers/meetings { Meeting, Source, Tick, escaped, stamp }

table Mark      | written: Str | decoded: Str {
  absent        | ""           | ""
  left_to_right | "&lrm;"      | "\u{200e}"
  right_to_left | "&rlm;"      | "\u{200f}"
  embedding     | "\u{202b}"   | "\u{202b}"
  isolate_end   | "\u{2069}"   | "\u{2069}"
  zero_width    | "&#x200b;"   | "\u{200b}"
}

// Puts marks around each word and its voice tags. Each cue begins at another of the marks.
fn marked_file(sources: [Source], marks: [Mark; 5]) -> Text {
  var file = "WEBVTT\n"
  for at, source in sources {
    file.add("\n{stamp(source.start)} --> {stamp(source.end)}\n")
    mark = List.filled_by(5, i => marks[(at + i) % 5].written)
    for run in source.words.chunks_by(said => said.voice) {
      file.add("{mark[0]}{run[0].voice.opening}{mark[1]}")
      for said in run {
        file.add("{if said.is_attached { "" } else { " " }}")
        file.add("{mark[2]}{escaped(said.token.text)}{mark[3]}")
      }

      file.add("{run[0].voice.closing}{mark[4]}\n")
    }
  }

  file
}

fn unmarked(text: Str) -> Text {
  var rest = "{text}"
  for mark in Mark.all[1..] { rest = rest.replace(mark.decoded, "") }

  rest
}

test "a meeting looks the same with invisible marks as without them" (
  meeting: Meeting,
  marks: [Mark; 5],
  width: Tick,
  max_revised_words: Tick,
  show_names: Bool,
) {
  options = Options {
    max_line_length: 2 + width * 3,
    max_chars_per_second: 5,
    max_revised_words,
    show_names,
  }

  plain = captions.clean(marked_file(meeting.sources(), [Mark.absent; 5]), options)
  marked = captions.clean(marked_file(meeting.sources(), marks), options)
  expect unmarked(marked.vtt) == plain.vtt and marked.dropped_words == plain.dropped_words
  expect marked.fast_passages.map(passage => (passage.first_cue, passage.chars_per_second))
    == plain.fast_passages.map(passage => (passage.first_cue, passage.chars_per_second))
}
