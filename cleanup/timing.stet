// Estimates when each word was said, from the cue that first showed it.

import /speech { Millis, Speaker, Word }
import ./corrections { CorrectedCue }

pub data TimedWord { word: Word, start: Millis, end: Millis }

// A cue that lasts longer than this for each word has been left up through a silence.
const slowest_word: Millis = 1000

pub fn time_words(cues: [CorrectedCue]) -> List<TimedWord> {
  claim untimed(result) == cues.flat_map(cue => cue.words)

  bursts = gather_bursts(cues)
  endings = find_endings(bursts)
  var words = List<TimedWord>()
  for at, burst in bursts { words.append(spread(burst, endings[at])) }

  words
}

pub spec fn untimed(words: [TimedWord]) -> [Word] { words.map(timed => timed.word) }

// The new words that appeared at one moment, of which there's at least one. It lasts until they're
// no longer shown.
type Burst { start: Millis, end: Millis, words: List<Word> }

fn gather_bursts(cues: [CorrectedCue]) -> List<Burst> {
  claim result.flat_map(burst => burst.words) == cues.flat_map(cue => cue.words)

  var bursts = List<Burst>()
  for cue in cues { add_cue(edit bursts, cue) }

  bursts
}

// Merges a cue into the last burst, or else begins another with its new words.
fn add_cue(edit bursts: List<Burst>, cue: CorrectedCue) {
  claim bursts.flat_map(burst => burst.words)
    == (old bursts).flat_map(burst => burst.words) + cue.words

  if bursts.last() is some(last) and last.is_continued_by(cue) {
    bursts[bursts.size - 1].merge(cue)
  } else if not cue.words.is_empty() {
    bursts.push(Burst { start: cue.start, end: cue.end, words: cue.words })
  }
}

// The cue only keeps the last speaker's words up, or has more of theirs from the same moment.
fn Burst.is_continued_by(self, cue: CorrectedCue) -> Bool {
  speaker = @words[@words.size - 1].speaker
  first = cue.words.first() else return cue.standing_repeats.has(speaker)
  first.speaker == speaker and cue.start == @start
}

fn Burst.merge(edit self, cue: CorrectedCue) {
  claim @words == old @words + cue.words

  @words.extend(cue.words)
  @end = max(@end, cue.end)
}

// When a burst's words have all been said, and when its last word comes down.
type Ending { said: Millis, shown: Millis }

// Words are over once their speaker goes on, even if others spoke in between. If they kept all of
// their cue's time, the speaker's next words would wait for them, and fall further behind each
// time.
fn find_endings(bursts: [Burst]) -> List<Ending> {
  var endings = List<Ending>(), next_starts = Map<Speaker, Millis>()
  for burst in reverse bursts {
    ends = burst.words.map(word => match next_starts.get(word.speaker) {
      some(next) if next > burst.start => min(next, burst.end)
      else => burst.end
    })

    said = ends.min() else panic("a burst is never empty")
    endings.push(Ending { said, shown: ends[ends.size - 1] })
    for word in burst.words { next_starts[word.speaker] = burst.start }
  }

  endings.reversed()
}

// Shares a burst's time evenly among its words. Any silence at its end goes to the last.
fn spread(burst: Burst, ending: Ending) -> List<TimedWord> {
  claim untimed(result) == burst.words

  count = burst.words.size
  spoken = (ending.said - burst.start).clamp(0, count * slowest_word)
  List.filled_by(count, i => TimedWord {
    word: burst.words[i],
    start: burst.start + spoken * i / count,
    end: if i + 1 == count { ending.shown } else { burst.start + spoken * (i + 1) / count },
  })
}
