// Settles when each caption is shown, without changing their order.
//
// People who talk at once are on screen at once, as they were in the original. But WebVTT needs its
// starts in order, so an interruption waits until the caption before it has begun. If all that
// waiting would make a caption late, those before it are shown for less time.

import /speech { Millis, Speaker }
import ./catch_up { Slot }
import ./deadlines { Window }
import ./layout { Caption }

// A caption is only cut to less than this to catch up. It's what one gets if it came with no time.
const glance: Millis = 1000

// There's a window for each caption.
pub fn settle(edit captions: List<Caption>, windows: [Window]) {
  require windows.size == captions.size
  claim has_same_text(captions, old captions)
  claim is_playable(captions)
  claim keeps_up(captions, windows)

  own_lasts = find_own_lasts(captions)
  slots = List.filled_by(captions.size, at => {
    Slot { window: windows[at], need: time_needed(captions[at]), own_last: own_lasts[at] }
  })

  latest = catch_up.latest_starts(slots)
  for at in 0..captions.size {
    invariant is_playable(captions[..at]) and keeps_up(captions[..at], windows)

    place(edit captions, at, slots[at], latest[at])
  }
}

pub spec fn has_same_text(a: [Caption], b: [Caption]) -> Bool {
  a.size == b.size
    and every i in 0..a.size { a[i].speaker == b[i].speaker and a[i].lines == b[i].lines }
}

// Each caption ends after it starts, they start in order, and nobody has two on screen at once.
pub spec fn is_playable(captions: [Caption]) -> Bool {
  every at, caption in captions {
    0 <= caption.start < caption.end and every i in 0..at {
      captions[i].start <= caption.start
        and (captions[i].speaker != caption.speaker or captions[i].end <= caption.start)
    }
  }
}

// No caption starts before its window, and only one that's held up starts after it.
pub spec fn keeps_up(captions: [Caption], windows: [Window]) -> Bool {
  captions.size <= windows.size and every at, caption in captions {
    windows[at].opens <= caption.start
      and (caption.start <= windows[at].closes or is_held_up(captions, at))
  }
}

// A caption starts with the one before it, or a millisecond after one of its own speaker's.
spec fn is_held_up(captions: [Caption], at: Int) -> Bool {
  0 <= at < captions.size and any i in 0..at {
    captions[at].start
      == captions[i].start + if captions[i].speaker == captions[at].speaker { 1 } else { 0 }
  }
}

// Finds the position of the caption that each one's speaker had before it.
fn find_own_lasts(captions: [Caption]) -> List<Size?> {
  claim result.size == captions.size
  claim every at, own in result { is_own_last(captions, at, captions[at].speaker, own) }

  var own_lasts = List<Size?>(), latest = Map<Speaker, Size>()
  for at, caption in captions {
    invariant every speaker: Speaker { is_own_last(captions, at, speaker, latest.get(speaker)) }

    own_lasts.push(latest.get(caption.speaker))
    latest[caption.speaker] = at
  }

  own_lasts
}

// Of the captions before `until`, `own` is the speaker's last, or none if they have none.
spec fn is_own_last(captions: [Caption], until: Int, speaker: Speaker, own: Size?) -> Bool {
  until <= captions.size
    and if own is some(last) {
      last < until
        and captions[last].speaker == speaker
        and every i in last + 1..until { captions[i].speaker != speaker }
    } else {
      every i in 0..until { captions[i].speaker != speaker }
    }
}

fn time_needed(caption: Caption) -> Millis {
  length = caption.end - caption.start
  if length > 0 { min(length, glance) } else { glance }
}

// Times one caption, and takes down the one that its speaker had before. It waits for that one to
// be seen, but not past `latest`.
fn place(edit captions: List<Caption>, at: Size, slot: Slot, latest: Millis) {
  var soonest = max(slot.window.opens, if at == 0 { 0 } else { captions[at - 1].start })
  var wanted = captions[at].start
  if slot.own_last is some(own) {
    last = captions[own]
    soonest = max(soonest, last.start + 1)
    wanted = max(wanted, min(last.end, last.start + glance))
  }

  start = max(soonest, min(wanted, min(latest, slot.window.closes)))
  if slot.own_last is some(own) { captions[own].end = min(captions[own].end, start) }

  edit caption = captions[at]
  caption.start = start
  caption.end = max(caption.end, start + slot.need)
}
