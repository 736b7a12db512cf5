// Sets timed words into captions, each of one speaker and within the line limits.

import unicode
import /speech { Millis, Speaker, Word }
import /text/invisible { visible }
import ./timing { TimedWord, untimed }

pub data Limits { line_length: Int, lines: Int } where line_length >= 1 and lines >= 1

// A cue that's to be written.
pub data Caption { speaker: Speaker, start: Millis, end: Millis, lines: List<List<Word>> }

// A word that begins more than this after the one before it gets a new caption, so that it isn't
// shown long before it's said.
const longest_pause: Millis = 2000

pub fn lay_out(words: [TimedWord], limits: Limits) -> List<Caption> {
  claim shown_words(result) == untimed(words)
  claim every caption in result { has_one_voice(caption) and fits(caption.lines, limits) }

  var captions = List<Caption>(), at: Size = 0
  while at < words.size {
    decreases words.size - at

    size = stretch_size(words[at..])
    captions.append(lay_out_stretch(words[at..at + size], words[at].word.speaker, limits))
    at += size
  }

  captions
}

// What was said in the captions, without any labels.
pub fn plain_text(captions: [Caption]) -> Text {
  claim result == speech.joined(spoken_words(captions))

  var words = captions.flat_map(caption => caption.lines.flat_map(line => line))
  words.retain(word => not word.is_label)
  speech.join_words(words)
}

pub spec fn spoken_words(captions: [Caption]) -> [Word] {
  shown_words(captions).filter(word => not word.is_label)
}

pub spec fn shown_words(captions: [Caption]) -> [Word] {
  captions.flat_map(caption => caption.lines.flat_map(line => line))
}

pub spec fn has_one_voice(caption: Caption) -> Bool {
  every word in caption.lines.flat_map(line => line) { word.speaker == caption.speaker }
}

// A word is never cut, so one that's longer than a line has a line to itself.
pub spec fn fits(lines: [List<Word>], limits: Limits) -> Bool {
  1 <= lines.size <= limits.lines and every line in lines { fits_line(line, limits.line_length) }
}

pub spec fn fits_line(line: [Word], line_length: Int) -> Bool {
  line.size == 1 or (line.size > 1 and line_width(line) <= line_length)
}

// This counts for itself, without `Word.width` or `Word.added_width`, so that it checks them too.
pub spec fn line_width(line: [Word]) -> Int {
  line.sum(word => unicode.grapheme_count(visible(word.text))) + speech.space_count(line)
}

// Counts the words before the next pause or change of speaker.
fn stretch_size(words: [TimedWord]) -> Size {
  require not words.is_empty()
  claim 1 <= result <= words.size
  claim every timed in words[..result] { timed.word.speaker == words[0].word.speaker }

  for at in 1..words.size {
    follows_pause = words[at].start - words[at - 1].start > longest_pause
    if follows_pause or words[at].word.speaker != words[0].word.speaker { return at }
  }

  words.size
}

fn lay_out_stretch(stretch: [TimedWord], speaker: Speaker, limits: Limits) -> List<Caption> {
  proved require every timed in stretch { timed.word.speaker == speaker }
  claim shown_words(result) == untimed(stretch)
  claim every caption in result { has_one_voice(caption) and fits(caption.lines, limits) }

  words = stretch.map(timed => timed.word)
  var captions = List<Caption>(), at: Size = 0
  while at < words.size {
    decreases words.size - at

    (lines, size) = fill(words[at..at + best_size(words[at..], limits)], limits)
    captions.push(Caption {
      speaker,
      start: stretch[at].start,
      end: stretch[at + size - 1].end,
      lines,
    })

    at += size
  }

  captions
}

// Chooses how many words the next caption gets. It leaves enough that the last caption won't flash
// by with a word or two, and stops at the end of a sentence if there's one in its second half.
fn best_size(words: [Word], limits: Limits) -> Size {
  require not words.is_empty()
  claim 1 <= result <= words.size

  (_, room) = fill(words, limits)
  if room == words.size { return room }

  // A label stays with its first word if there's room, even if the name has a full stop in it.
  first_spoken = words[..room].find_where(word => not word.is_label) else return room
  most = max(min(room, words.size - room / 2), first_spoken + 1)
  half = max(most / 2, first_spoken)
  stop = words[half..most].find_last_where(word => word.ends_sentence()) else return most
  half + stop + 1
}

// Fills one caption's lines, and says how many of the words that took.
fn fill(words: [Word], limits: Limits) -> (List<List<Word>>, Size) {
  require not words.is_empty()
  claim 1 <= result.1 <= words.size
  claim result.0.flat_map(line => line) == words[..result.1] and fits(result.0, limits)

  var lines = List<List<Word>>(), at: Size = 0
  while at < words.size and lines.size < limits.lines {
    decreases words.size - at

    size = line_size(words[at..], limits.line_length)
    lines.push(words[at..at + size])
    at += size
  }

  (lines, at)
}

fn line_size(words: [Word], line_length: Int) -> Size {
  require not words.is_empty()
  claim 1 <= result <= words.size and fits_line(words[..result], line_length)

  var width = words[0].width()
  for at in 1..words.size {
    invariant width == line_width(words[..at]) and (at == 1 or width <= line_length)

    width += words[at].added_width()
    if width > line_length { return at }
  }

  words.size
}
