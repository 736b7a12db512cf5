// Writes captions as a WebVTT file.

import /cleanup/layout { Caption }
import /speech
import ./timestamp

// The cues are numbered from 1.
pub fn write(captions: [Caption]) -> Text {
  var file = "WEBVTT\n"
  for at, caption in captions {
    file.add("\n{at + 1}\n")
    file.add("{timestamp.format(caption.start)} --> {timestamp.format(caption.end)}\n")
    file.add("{cue_text(caption)}\n")
  }

  file
}

fn cue_text(caption: Caption) -> Text {
  text = caption.lines.map(line => escape(speech.join_words(line))).join("\n")
  if caption.speaker.is_empty() { text } else { "{voice_tag(caption.speaker)}{text}</v>" }
}

// Without the space, a name that ends in "--" would make an arrow, which ends the cue.
fn voice_tag(name: Str) -> Text {
  if name.ends_with("--") { "<v {escape(name)} >" } else { "<v {escape(name)}>" }
}

fn escape(text: Str) -> Text {
  text.replace("&", "&amp;").replace("<", "&lt;").replace(">", "&gt;")
}
