// Shares out the time when there isn't enough to show every caption for as long as it needs.
//
// Cutting only the captions that are about to be late would leave those with no time at all. So
// every caption starts with a millisecond, and their shares grow together. One stops growing when
// it has all that it needs, or when any more would make some caption late.

import /speech { Millis }
import ./deadlines { Window }

// `own_last` is the position of the same speaker's last caption, which this one takes down.
pub data Slot { window: Window, need: Millis, own_last: Size? }

// Returns the latest that each caption can start, and still leave those after it their shares.
pub fn latest_starts(slots: [Slot]) -> List<Millis> {
  greatest_need = slots.map(slot => slot.need).max() else 0

  // In most files, every caption can have all that it needs, so there's nothing to share out.
  unhurried = work_forward(slots, greatest_need, List.filled(slots.size, Int.max_value()))
  if are_in_time(slots, unhurried) { return work_backward(slots, greatest_need, unhurried) }

  var latest = slots.map(slot => slot.window.closes), share = 0
  while share < greatest_need {
    decreases greatest_need - share

    // Steps of 3% are too small to see, and reach a second in about 130 rounds.
    share += 1 + share / 32
    latest = work_backward(slots, share, work_forward(slots, share, latest))
  }

  latest
}

fn are_in_time(slots: [Slot], starts: [Millis]) -> Bool {
  for at, slot in slots {
    if starts[at] > slot.window.closes { return false }
  }

  true
}

// Starts each caption as soon as its speaker's last has had its share, or at `latest` if that's
// sooner. That keeps what later captions were given in the last round.
fn work_forward(slots: [Slot], share: Millis, latest: [Millis]) -> List<Millis> {
  var starts = List<Millis>()
  for at, slot in slots {
    var start = max(slot.window.opens, starts.last() else 0)
    if slot.own_last is some(own) {
      wanted = starts[own] + min(slots[own].need, share)
      start = max(start, max(starts[own] + 1, min(wanted, latest[at])))
    }

    starts.push(start)
  }

  starts
}

// Moves each start as late as it can go, without taking back any of the shares in `starts`.
fn work_backward(slots: [Slot], share: Millis, starts: [Millis]) -> List<Millis> {
  // A start is only past its window if even a millisecond for each caption put it there.
  var latest = List.filled_by(slots.size, at => max(slots[at].window.closes, starts[at]))
  for at in reverse 1..slots.size {
    latest[at - 1] = min(latest[at - 1], latest[at])
    if slots[at].own_last is some(own) {
      given = min(min(slots[own].need, share), starts[at] - starts[own])
      latest[own] = min(latest[own], latest[at] - given)
    }
  }

  latest
}
