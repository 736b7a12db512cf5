// WebVTT's timestamps, such as 01:02:03.456.

import /speech { Millis }

// Reads a timestamp, whose hours are optional. Unpadded fields and a decimal comma are accepted,
// since they have only one meaning. A short fraction isn't: some programs mean 50 ms by ".50".
pub fn parse(text: Str) -> Millis? {
  claim if result is some(time) { time >= 0 }

  (clock, rest) = text.cut_in(decimal_marks)
  fraction = try rest
  if fraction.size != 3 { return none }

  (hours, minutes, seconds) = match clock.split(':').list() {
    [h, m, s] => (try field(h), try field(m), try field(s))
    [m, s] => (0, try field(m), try field(s))
    else => return none
  }

  if minutes > 59 or seconds > 59 { return none }

  ((hours * 60 + minutes) * 60 + seconds) * 1000 + (try field(fraction))
}

// All that a timestamp can be made of.
pub const symbols = ascii_set("0123456789:.,")

const decimal_marks = ascii_set(".,")

// A field has to fit in 32 bits, which keeps every sum of times far from overflowing.
fn field(digits: Str) -> Int? { Int(try u32.of(try digits.to_u64())) }

pub fn format(time: Millis) -> Text {
  require time >= 0

  (hours, minutes, seconds) = (time / 3_600_000, time / 60_000 % 60, time / 1000 % 60)
  "{hours.zero_pad(2)}:{minutes.zero_pad(2)}:{seconds.zero_pad(2)}.{(time % 1000).zero_pad(3)}"
}

// Writing a time doesn't change it, so a cue that ends after it starts is written that way too.
pub proof fn reads_back(time: Millis) {
  require 0 <= time < (1 << 32) * 3_600_000
  claim parse(format(time)) == time

  (hours, minutes, seconds) = (time / 3_600_000, time / 60_000 % 60, time / 1000 % 60)
  prove ((hours * 60 + minutes) * 60 + seconds) * 1000 + time % 1000 == time
  number_reads_back(hours, 2)
  number_reads_back(minutes, 2)
  number_reads_back(seconds, 2)
  number_reads_back(time % 1000, 3)

  (h, m, s) = (zero_padded(hours, 2), zero_padded(minutes, 2), zero_padded(seconds, 2))
  (clock, fraction) = (h + [':'] + m + [':'] + s, zero_padded(time % 1000, 3))
  parts_join(h, ':', m)
  parts_join(h + [':'] + m, ':', s)
  prove clock.parts(':') == [h, m, s]
  prove fraction.size == 3
  prove format(time) == clock + ['.'] + fraction
  prove every byte in clock { not decimal_marks.has(byte) }
  prove format(time).find_in(decimal_marks) == clock.size
  prove field(h) == hours
    and field(m) == minutes
    and field(s) == seconds
    and field(fraction) == time % 1000
}
