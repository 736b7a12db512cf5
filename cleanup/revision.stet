// Decides whether a speaker's cue rewrites the last words of their cue before.

import /speech { Word }
import ./seam
import ./spelling

// One word would match by chance too often, as in "we shoot" and then "we should go".
const shortest_match = 2

// Returns the fewest words to take off the end of `earlier` for `later` to carry on from it.
pub fn find(earlier: [Word], later: [Word], max_revised: Int) -> Size? {
  if max_revised == 0 { return none }

  earlier_keys = earlier.map(word => spelling.match_key(word.text))
  later_keys = later.map(word => spelling.match_key(word.text))
  for size in 1..=min(max_revised, earlier.size) {
    kept = earlier.size - size
    if earlier[kept].ends_sentence() { return none }
    if seam.longest(earlier_keys[..kept], later_keys) >= shortest_match { return size }
  }

  none
}
