// Finds how far the end of one list of words matches the start of another.
//
// This is the Knuth-Morris-Pratt search. Trying each length in turn would take quadratic time on
// long cues that say one word over and over, as a stuck speech recognizer does.

// The last `size` items of `earlier` are the first of `later`.
pub spec fn overlaps<T: Equal>(earlier: [T], later: [T], size: Int) -> Bool {
  0 <= size <= min(earlier.size, later.size) and earlier[earlier.size - size..] == later[..size]
}

spec fn is_longest<T: Equal>(earlier: [T], later: [T], size: Int) -> Bool {
  overlaps(earlier, later, size)
    and every other: Int { other <= size or not overlaps(earlier, later, other) }
}

// Tries every size up to `most`, starting with the longest.
pub spec fn longest_up_to<T: Equal>(earlier: [T], later: [T], most: Int) -> Int {
  decreases most
  claim overlaps(earlier, later, result)
  claim every other in result + 1..most + 1 { not overlaps(earlier, later, other) }

  if most <= 0 { return 0 }
  if overlaps(earlier, later, most) { most } else { longest_up_to(earlier, later, most - 1) }
}

pub fn longest<T: Equal>(earlier: [T], later: [T]) -> Size {
  claim is_longest(earlier, later, result)
  claim result == longest_up_to(earlier, later, later.size)

  if later.is_empty() { return 0 }

  fallbacks = fallback_table(later)
  var matched: Size = 0
  for at in 0..earlier.size {
    // `matched` is the answer for the items seen so far.
    invariant is_longest(earlier[..at], later, matched)

    matched = advance(earlier[..at + 1], later, fallbacks, matched)
  }

  matched
}

// When a match of n items can't go on, entry n - 1 is the next longest match that's inside it.
spec fn are_fallbacks<T: Equal>(fallbacks: [Size], later: [T]) -> Bool {
  fallbacks.size <= later.size
    and every at, size in fallbacks { is_longest(later[1..at + 1], later, size) }
}

fn fallback_table<T: Equal>(later: [T]) -> List<Size> {
  require not later.is_empty()
  claim result.size == later.size and are_fallbacks(result, later)

  var fallbacks: List<Size> = [0]
  for at in 1..later.size {
    fallbacks.push(advance(later[1..at + 1], later, fallbacks, fallbacks[at - 1]))
  }

  fallbacks
}

// Given the longest match before the last item of `seen`, returns the longest that includes it.
fn advance<T: Equal>(seen: [T], later: [T], fallbacks: [Size], matched: Size) -> Size {
  require not seen.is_empty(), matched <= fallbacks.size
  spec before = seen[..seen.size - 1]
  proved require are_fallbacks(fallbacks, later), is_longest(seen[..seen.size - 1], later, matched)
  claim is_longest(seen, later, result)

  // A match is a shorter match and one more equal item.
  prove every n: Int {
    n < 1
      or overlaps(seen, later, n)
        == (overlaps(before, later, n - 1)
          and n <= later.size
          and later[n - 1] == seen[seen.size - 1])
  }

  var size = matched
  while size == later.size or later[size] != seen[seen.size - 1] {
    invariant size <= matched and overlaps(before, later, size)
    invariant every n: Int { n <= size + 1 or not overlaps(seen, later, n) }
    decreases size

    if size == 0 { return 0 }

    // The shorter matches inside a match depend only on `later`.
    prove every n: Int {
      n >= size or overlaps(before, later, n) == overlaps(later[1..size], later, n)
    }

    size = fallbacks[size - 1]
  }

  size + 1
}
