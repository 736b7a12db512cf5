// Checks that a cue with no words changes nothing, apart from the count of backward cues.

import /captions { Cleaned, Options }
import ./helpers/meetings { Meeting, Tick, file_of, stamp }

table Silence | text: Str {
  nothing     | ""
  spaces      | " \n"
  voice       | "<v Ann> </v>\n"
  markup      | "<i>&nbsp;</i>\n"
  invisible   | "<v Bob>&lrm;</v>\n"
}

test "a meeting gives the same result with empty cues as without them" (
  meeting: Meeting,
  silences: [(Silence, Tick, Tick); 3],
  gap: Tick,
  max_revised_words: Tick,
  show_names: Bool,
) {
  spoken = meeting.sources().filter(source => not source.words.is_empty())
  var file = "WEBVTT\n", backward = 0
  for at, source in spoken {
    (silence, lead, length) = silences[at % 3]
    start = source.start - lead * 50
    end = start + (length - 1) * 300
    if end < start { backward += 1 }

    file.add("\n{stamp(start)} --> {stamp(end)}\n{silence.text}")
    file.add(file_of([source]).trim_prefix("WEBVTT\n"))
  }

  options = Options { max_gap_ms: gap * 250, max_revised_words, show_names }
  plain = captions.clean(file_of(spoken), options)
  expect captions.clean(file, options)
    == Cleaned { ..plain, backward_cues: plain.backward_cues + backward }
}
