// Settles when each caption is shown, without changing their order.
//
// People who talk at once are on screen at once, as they were in the original. But WebVTT needs its
// starts in order, so an interruption waits until the caption before it has begun.

import /speech { Millis, Speaker }
import ./layout { Caption }

// No caption is cut to less than this, and it's what one gets if it came with no time at all.
const glance: Millis = 1000

pub fn settle(edit captions: List<Caption>) {
  claim has_same_text(captions, old captions)
  claim is_playable(captions)

  var latest = Map<Speaker, Size>()
  for at in 0..captions.size {
    invariant is_playable(captions[..at]) and are_latest(latest, captions[..at])

    speaker = captions[at].speaker
    place(edit captions, at, latest.get(speaker))
    latest[speaker] = at
  }
}

pub spec fn has_same_text(a: [Caption], b: [Caption]) -> Bool {
  a.size == b.size
    and every i in 0..a.size { a[i].speaker == b[i].speaker and a[i].lines == b[i].lines }
}

// Each caption ends after it starts, they start in order, and nobody has two on screen at once.
pub spec fn is_playable(captions: [Caption]) -> Bool {
  every at, caption in captions {
    0 <= caption.start < caption.end and every i in 0..at {
      captions[i].start <= caption.start
        and (captions[i].speaker != caption.speaker or captions[i].end <= caption.start)
    }
  }
}

// The map has the position of each speaker's last caption.
spec fn are_latest(latest: Map<Speaker, Size>, captions: [Caption]) -> Bool {
  every speaker, at in latest { at < captions.size and captions[at].speaker == speaker }
    and every at, caption in captions { latest.get(caption.speaker) is some(last) and at <= last }
}

// Times one caption, and takes down `own_last`, the one that its speaker had before.
fn place(edit captions: List<Caption>, at: Size, own_last: Size?) {
  var start = max(captions[at].start, if at == 0 { 0 } else { captions[at - 1].start })
  if own_last is some(position) {
    edit last = captions[position]
    start = max(start, min(last.end, last.start + glance))
    last.end = min(last.end, start)
  }

  edit caption = captions[at]
  length = caption.end - caption.start
  caption.start = start
  caption.end = max(caption.end, start + if length > 0 { min(length, glance) } else { glance })
}
