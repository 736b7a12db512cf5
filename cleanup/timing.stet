// Estimates when each word was said, from the cue that first showed it.

import /speech { Cue, Millis, Speaker, Word }
import ./corrections { CorrectedCue }

pub data TimedWord { word: Word, start: Millis, end: Millis }

// A cue that lasts longer than this for each word has been left up through a silence.
const slowest_word: Millis = 1000

pub fn time_words(cues: [CorrectedCue]) -> List<TimedWord> {
  claim untimed(result) == cues.flat_map(cue => cue.words)

  bursts = gather_bursts(cues)
  endings = find_endings(bursts)
  var words = List<TimedWord>()
  for at, burst in bursts { words.append(spread(burst, endings[at])) }

  words
}

pub spec fn untimed(words: [TimedWord]) -> [Word] { words.map(timed => timed.word) }

// A burst is the new words that appeared at one moment. It lasts until they're no longer shown.
fn gather_bursts(cues: [CorrectedCue]) -> List<Cue> {
  claim result.flat_map(burst => burst.words) == cues.flat_map(cue => cue.words)

  var bursts = List<Cue>()
  for cue in cues { add_cue(edit bursts, cue) }

  bursts
}

fn add_cue(edit bursts: List<Cue>, cue: CorrectedCue) {
  claim bursts.flat_map(burst => burst.words)
    == (old bursts).flat_map(burst => burst.words) + cue.words

  if bursts.pop() is some(popped) {
    var last = popped
    is_absorbed = follow(edit last, cue)
    bursts.push(last)
    if is_absorbed { return }
  }

  if not cue.words.is_empty() {
    bursts.push(Cue { start: cue.start, end: cue.end, words: cue.words })
  }
}

// Adjusts a burst for the cue that follows it. Returns true if it took that cue's words.
fn follow(edit burst: Cue, cue: CorrectedCue) -> Bool {
  claim burst.words == if result { old burst.words + cue.words } else { old burst.words }

  speaker = burst.words[burst.words.size - 1].speaker
  goes_on = cue.words.first()?.speaker == speaker
  only_repeats = cue.words.is_empty() and cue.standing_repeats.has(speaker)

  if only_repeats or (goes_on and cue.start == burst.start) {
    burst.words.extend(cue.words)
    burst.end = max(burst.end, cue.end)
    return true
  }

  false
}

// When a burst's words have all been said, and when its last word comes down.
type Ending { said: Millis, shown: Millis }

// Words are over once their speaker goes on, even if others spoke in between. If they kept all of
// their cue's time, the speaker's next words would wait for them, and fall further behind each
// time.
fn find_endings(bursts: [Cue]) -> List<Ending> {
  var endings = List<Ending>(), next_starts = Map<Speaker, Millis>()
  for burst in reverse bursts {
    ends = burst.words.map(word => match next_starts.get(word.speaker) {
      some(next) if next > burst.start => min(next, burst.end)
      else => burst.end
    })

    said = ends.min() else panic("a burst is never empty")
    endings.push(Ending { said, shown: ends[ends.size - 1] })
    for word in burst.words { next_starts[word.speaker] = burst.start }
  }

  endings.reversed()
}

// Shares a burst's time evenly among its words. Any silence at its end goes to the last.
fn spread(burst: Cue, ending: Ending) -> List<TimedWord> {
  claim untimed(result) == burst.words

  count = burst.words.size
  spoken = (ending.said - burst.start).clamp(0, count * slowest_word)
  List.filled_by(count, i => TimedWord {
    word: burst.words[i],
    start: burst.start + spoken * i / count,
    end: if i + 1 == count { ending.shown } else { burst.start + spoken * (i + 1) / count },
  })
}
