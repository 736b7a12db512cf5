// The words of a meeting, and the cues that they arrive in.

import unicode
import ./text/invisible { visible }
import ./text/punctuation

// A time from the start of the recording, or a length of time. WebVTT has nothing finer than a
// millisecond, so whatever holds of these numbers also holds of the times that are written.
pub type Millis = Int

// The name in a voice tag, which all of its words share. It's empty if nobody was named.
pub type Speaker = Frozen<Text>

pub data Word {
  speaker: Speaker,
  text: Text,
  is_attached: Bool = false,          // It follows the word before it with no space.
  follows_punctuation: Bool = false,  // In its own cue, it's attached to sentence punctuation.
  is_label: Bool = false,             // It wasn't said, but is shown to name the speaker.
}

// A cue as a file gives it. In a damaged file, it may end before it starts.
pub data Cue { start: Millis, end: Millis, words: List<Word> }

pub fn join_words(words: [Word]) -> Text {
  claim result == joined(words)

  // The spaces that are written are those that the line limits and the reading speed count.
  claim result.size == words.sum(word => word.text.size) + space_count(words)

  var text = ""
  for at, word in words {
    if at > 0 and not word.is_attached { text.push(' ') }
    text.add(word.text)
  }

  text
}

pub spec fn joined(words: [Word]) -> [u8] {
  first = words.first() else return []
  first.text.bytes + words[1..].flat_map(word => if word.is_attached {
    word.text.bytes
  } else {
    [' '] + word.text.bytes
  })
}

pub spec fn space_count(words: [Word]) -> Int {
  if words.is_empty() { 0 } else { words[1..].count(word => not word.is_attached) }
}

pub fn Word.ends_sentence(self) -> Bool { punctuation.ends_sentence(@text) }

// The number of characters that a person sees in a word.
pub fn Word.width(self) -> Int { unicode.grapheme_count(visible(@text)) }

// What a word adds to the length of a line that already has one.
pub fn Word.added_width(self) -> Int {
  @width() + if @is_attached { 0 } else { 1 }
}
