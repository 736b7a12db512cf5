// The words of a meeting, and the cues that they arrive in.

import unicode

// A time from the start of the recording, or a length of time. WebVTT has nothing finer than a
// millisecond, so whatever holds of these numbers also holds of the times that are written.
pub type Millis = Int

// The name in a voice tag, which all of its words share. It's empty if nobody was named.
pub type Speaker = Frozen<Text>

pub data Word { speaker: Speaker, text: Text }

// A cue as a file gives it. In a damaged file, it may end before it starts.
pub data Cue { start: Millis, end: Millis, words: List<Word> }

// Divides text into words at its whitespace.
pub fn split_words(speaker: Speaker, text: Str) -> List<Word> {
  unicode.words(text).map(word => Word { speaker, text: word })
}

pub fn Word.ends_sentence(self) -> Bool {
  var unquoted = unicode.split_suffix_where(@text, is_quote).0
  unquoted.next_back() is some(last) and is_stop(last)
}

pub fn is_stop(c: Char) -> Bool { c is '.' | '?' | '!' | '…' | '。' | '？' | '！' | '؟' | '।' }

pub fn is_quote(c: Char) -> Bool { c is '"' | '“' | '”' | '„' | '«' | '»' | '「' | '」' }

pub fn join_words(words: [Word]) -> Text { words.map(word => word.text).join(" ") }

// The number of characters that a person sees in a word.
pub fn Word.width(self) -> Int { unicode.grapheme_count(@text) }
