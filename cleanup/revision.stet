// Decides whether a speaker's cue rewrites the last words of their cue before.

import /speech { Word }
import ./seam
import ./spelling

// One word would match by chance too often, as in "we shoot" and then "we should go".
const shortest_match = 2

// Returns the fewest words to take off the end of `earlier` for `later` to carry on from it.
pub fn find(earlier: [Word], later: [Word], max_revised: Int) -> Size? {
  claim (result else 0) == fewest_withdrawn(earlier, later, max_revised) and result != 0

  if max_revised == 0 { return none }

  earlier_keys = earlier.map(word => spelling.match_key(word.text))
  later_keys = later.map(word => spelling.match_key(word.text))
  for size in 1..=min(max_revised, earlier.size) {
    invariant every fewer in 1..size { not may_withdraw(earlier, later, fewer) }
    invariant every i in earlier.size - size + 1..earlier.size { not earlier[i].ends_sentence() }

    kept = earlier.size - size
    prove earlier_keys[..kept] == earlier[..kept].map(word => spelling.match_key(word.text))
    if earlier[kept].ends_sentence() { return none }
    if seam.longest(earlier_keys[..kept], later_keys) >= shortest_match {
      prove may_withdraw(earlier, later, size)
      return size
    }
  }

  none
}

// None of the last `size` words of `earlier` ends a sentence, and without them two words match.
pub spec fn may_withdraw(earlier: [Word], later: [Word], size: Int) -> Bool {
  opaque

  claim if result { 1 <= size <= earlier.size }

  kept = earlier.size - size
  1 <= size <= earlier.size
    and (every i in kept..earlier.size { not earlier[i].ends_sentence() })
    and seam.longest_up_to(
      earlier[..kept].map(word => spelling.match_key(word.text)),
      later.map(word => spelling.match_key(word.text)),
      later.size,
    ) >= 2
}

// Tries every size up to `most`, and returns 0 if none works.
pub spec fn fewest_withdrawn(earlier: [Word], later: [Word], most: Int) -> Int {
  decreases most
  claim result == 0 or (1 <= result <= most and may_withdraw(earlier, later, result))
  claim every size in 1..most + 1 {
    if may_withdraw(earlier, later, size) { 1 <= result <= size }
  }

  if most <= 0 { return 0 }

  fewer = fewest_withdrawn(earlier, later, most - 1)
  if fewer == 0 and may_withdraw(earlier, later, most) { most } else { fewer }
}
