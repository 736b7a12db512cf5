// Reads a whole WebVTT file into cues.
//
// A browser skips a block that it can't read. That would lose words without telling anyone, so
// this refuses the file, and names the line.

import unicode
import /speech { Cue, Millis }
import ./cue_text
import ./timestamp

pub table Fault | message: Str {
  not_utf8      | "the text isn't UTF-8"
  no_header     | "the file doesn't begin with WEBVTT"
  bad_timing    | "a cue's times should look like 00:00:01.000 --> 00:00:02.500"
  stray_text    | "this text belongs to no cue"
}

// Why a file was refused. Lines are counted from 1.
pub data ReadError { line: Int, fault: Fault }

pub ReadError is Shown {
  fn text(self) -> Text { "line {@line}: {@fault.message}" }
}

// Returns the cues in the order that a player shows them: by start time, and then as written.
pub fn parse(file: [u8]) -> List<Cue> fails ReadError {
  var cues = cue_blocks(split_lines(file)).map(block => {
    Cue { start: block.start, end: block.end, words: cue_text.parse(block.lines.join("\n")) }
  })

  cues.sort_by_int(cue => cue.start)
  cues
}

// A line may end with LF, CR LF or just CR.
fn split_lines(file: [u8]) -> List<Str> {
  var lines = List<Str>()
  for part in file.split('\n') {
    for bytes in (part.strip_suffix("\r") else part).split('\r') {
      line = bytes.utf8() else fail ReadError { line: lines.size + 1, fault: :not_utf8 }
      lines.push(line)
    }
  }

  lines
}

type CueBlock { start: Millis, end: Millis, lines: [Str] }

fn cue_blocks(lines: [Str]) -> List<CueBlock> {
  has_header = lines.first() is some(first) and begins(first.trim_prefix("\u{feff}"), "WEBVTT")
  if not has_header { fail ReadError { line: 1, fault: :no_header } }

  var blocks = List<CueBlock>(), at = block_end(lines, 0, is_timing)
  while at < lines.size {
    decreases lines.size - at

    line = lines[at]
    if is_timing(line) {
      (start, end) = parse_timing(line) else fail ReadError { line: at + 1, fault: :bad_timing }
      next = block_end(lines, at, is_timing)
      text = lines[at + 1..next]
      touches_next_cue = lines.get(next) is some(below) and is_timing(below)
      blocks.push(CueBlock {
        start,
        end,
        lines: if touches_next_cue { without_name(text) } else { text },
      })

      at = next
    } else if begins(line, "NOTE") {
      at = block_end(lines, at, has_arrow_at_time)
    } else if line.trim() is ("STYLE" | "REGION") {
      at = block_end(lines, at, is_timing)
    } else {
      is_cue_name = lines.get(at + 1) is some(below) and is_timing(below)
      if not (is_cue_name or line.is_blank()) {
        fail ReadError { line: at + 1, fault: :stray_text }
      }

      at += 1
    }
  }

  blocks
}

// A block runs from its first line to an empty line, or to the next cue's times.
fn block_end(lines: [Str], first: Size, begins_cue: fn(Str) -> Bool) -> Size {
  require first < lines.size
  claim first < result <= lines.size

  rest = lines[first + 1..]
  first + 1 + (rest.find_where(line => line.is_empty() or begins_cue(line)) else rest.size)
}

// A line of spaces doesn't end a block. But if one stands between a cue's words and the line above
// the next cue's times, it was meant to, and that line is the next cue's name.
fn without_name(text: [Str]) -> [Str] {
  [.., divider, _] = text else return text
  above = text[..text.size - 2]
  if divider.is_blank() and above.any(line => not line.is_blank()) { above } else { text }
}

fn begins(line: Str, keyword: Str) -> Bool { line.words().first() == keyword }

// Says whether a line outside a note is meant as a cue's times, even damaged ones.
fn is_timing(line: Str) -> Bool { has_arrow_at_time(line) or has_times_around_dashes(line) }

// The arrow is right, though a time may not be. "draft --> final" is speech.
fn has_arrow_at_time(line: Str) -> Bool {
  (before, after) = line.cut_text("-->")
  after is some(rest) and (looks_like_time(before) or looks_like_time(rest))
}

fn looks_like_time(text: Str) -> Bool {
  text.words().first() is some(word) and word[0].is_digit() and word.has(':')
}

// The times are right, though the arrow may not be. "10:00 -> 11:00 works" is speech.
fn has_times_around_dashes(line: Str) -> Bool {
  rest = after_time(line) else return false
  (shaft, tip) = unicode.split_prefix_where(rest, c => is_dash(c) or c.is_space())
  shaft.chars.any(is_dash) and tip.strip_prefix(">") is some(end) and after_time(end) is not none
}

// Returns what follows the time that a text begins with.
fn after_time(text: Str) -> Str? {
  trimmed = unicode.trim(text)
  time = trimmed[..trimmed.bytes.skip(0, timestamp.symbols)].trim_end_chars(separators)
  if timestamp.parse(time) is none { none } else { trimmed[time.size..] }
}

const separators = ascii_set(":.,")

// The others are minus signs and a swung dash, which Unicode puts in other categories.
fn is_dash(c: Char) -> Bool {
  unicode.category(c) is :dash_punctuation or c is '−' | '⁻' | '₋' | '⁓'
}

// Reads "start --> end", and ignores the settings that may follow.
fn parse_timing(line: Str) -> (Millis, Millis)? {
  (start, rest) = line.cut_text("-->")
  end = try (try rest).words().first()
  (try timestamp.parse(start.trim()), try timestamp.parse(end))
}
