// Works out how soon and how late a caption may start, from when the source showed its words.

import /speech { Millis, Speaker }
import ./corrections { CorrectedCue }
import ./layout { Caption }

// A caption may start at any time in its first word's window.
pub data Window { opens: Millis, closes: Millis } where 0 <= opens <= closes

// How far the captions may fall behind the source.
const grace: Millis = 2000

// Returns a window for each caption, where the captions hold the cues' new words. One that's all
// label has the window of the word that follows it.
pub fn caption_windows(captions: [Caption], cues: [CorrectedCue]) -> List<Window> {
  claim result.size == captions.size

  by_word = word_windows(cues)
  var windows = List<Window>(), first_word = 0
  for caption in captions {
    windows.push(by_word[first_word])
    first_word += caption.lines.sum(line => line.count(word => not word.is_label))
  }

  windows
}

// Returns a window for each new word. It opens when the word appears, and closes a little after
// that word and all those before it have left the screen. A word stays there while cues repeat it.
fn word_windows(cues: [CorrectedCue]) -> List<Window> {
  var windows = List<Window>(), positions = Map<Speaker, List<Size>>()
  for cue in cues {
    closes = max(cue.start, cue.end) + grace

    // The last loop passes this on from the first word that's repeated to the others.
    for speaker, count in cue.standing_repeats {
      own = positions.get(speaker) else panic("only what was said is repeated")
      edit first = windows[own[own.size - count]]
      first.closes = max(first.closes, closes)
    }

    for word in cue.words {
      positions.get_or_insert(word.speaker, []).push(windows.size)
      windows.push(Window { opens: cue.start, closes })
    }
  }

  for at in 1..windows.size {
    windows[at].closes = max(windows[at].closes, windows[at - 1].closes)
  }

  windows
}
