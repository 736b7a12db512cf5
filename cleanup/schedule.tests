fn settled(wanted: [(Str, Int, Int)]) -> List<(Int, Int)> {
  var captions =
    wanted.map(((name, start, end)) => Caption { speaker: Frozen.of(name), start, end, lines: [] })
  settle(edit captions)
  captions.map(caption => (caption.start, caption.end))
}

test "sound times are left alone, even when two people talk at once" {
  expect settled([("Ann", 0, 300), ("Ann", 300, 4000), ("Bob", 1000, 1200)])
    == [(0, 300), (300, 4000), (1000, 1200)]
}

test "a speaker's next caption replaces their last, once there's been time to see it" {
  expect settled([("Ann", 0, 9000), ("Ann", 2000, 9000), ("Ann", 2100, 9000)])
    == [(0, 2000), (2000, 3000), (3000, 9000)]
}

test "an interruption waits for the caption before it, and the delay doesn't last" {
  expect settled([("Ann", 5000, 9000), ("Bob", 1000, 3000), ("Bob", 9000, 9500)])
    == [(5000, 9000), (5000, 6000), (9000, 9500)]
}

test "a caption with no time gets a second" {
  expect settled([("Ann", 5000, each(0, 5000))]) == [(5000, 6000)]
}
