// Checks that a cue with no words changes nothing, apart from the count of backward cues.

import /captions { Cleaned, Options }
import ./helpers/blocks { clean, written }
import ./helpers/meetings { Meeting, Tick, file_of, stamp }

test "an empty cue doesn't keep the repeats around it" {
  cleaned = clean([
    (0, 2000, "<v Ann>we should ship"),
    (2000, 2300, ""),
    (2300, 4000, "<v Ann>we should ship on Friday"),
  ])
  expect written(cleaned) == [(0, 4000, "<v Ann>we should ship on Friday")]
  expect cleaned.dropped_words == 3
}

test "an empty cue doesn't hide that the next has scrolled" {
  cleaned = clean([
    (0, 2000, "<v Ann>Yes.</v>\n<v Bob>Sure?</v>"),
    (2000, 2000, ""),
    (2000, 4000, "<v Bob>Sure?</v>\n<v Ann>Yes.</v>"),
  ])
  expect written(cleaned)
    == [(0, 1000, "<v Ann>Yes."), (1000, 2000, "<v Bob>Sure?"), (2000, 4000, "<v Ann>Yes.")]
  expect cleaned.dropped_words == 1
}

table Silence | text: Str {
  nothing     | ""
  spaces      | " \n"
  voice       | "<v Ann> </v>\n"
  markup      | "<i>&nbsp;</i>\n"
  invisible   | "<v Bob>&lrm;</v>\n"
}

test "a meeting gives the same result with empty cues as without them" (
  meeting: Meeting,
  silences: [(Silence, Tick, Tick); 3],
  gap: Tick,
  max_revised_words: Tick,
  show_names: Bool,
) {
  spoken = meeting.sources().filter(source => not source.words.is_empty())
  var file = "WEBVTT\n", backward = 0
  for at, source in spoken {
    (silence, lead, length) = silences[at % 3]
    start = source.start - lead * 50
    end = start + (length - 1) * 300
    if end < start { backward += 1 }

    file.add("\n{stamp(start)} --> {stamp(end)}\n{silence.text}")
    file.add(file_of([source]).trim_prefix("WEBVTT\n"))
  }

  options = Options { max_gap_ms: gap * 250, max_revised_words, show_names }
  plain = captions.clean(file_of(spoken), options)
  expect captions.clean(file, options)
    == Cleaned { ..plain, backward_cues: plain.backward_cues + backward }
}
