// A caption's speaker, the times that it would like, and its window.
data Request { name: Text, start: Int, end: Int, window: Window }

fn times_of(requests: [Request]) -> List<(Int, Int)> {
  var captions = requests.map(request => {
    Caption { speaker: Frozen.of(request.name), start: request.start, end: request.end, lines: [] }
  })

  settle(edit captions, requests.map(request => request.window))
  captions.map(caption => (caption.start, caption.end))
}

fn settled(wanted: [(Str, Int, Int)]) -> List<(Int, Int)> {
  window = Window { opens: 0, closes: 60_000 }
  times_of(wanted.map(((name, start, end)) => Request { name, start, end, window }))
}

test "sound times are left alone, even when two people talk at once" {
  expect settled([("Ann", 0, 300), ("Ann", 300, 4000), ("Bob", 1000, 1200)])
    == [(0, 300), (300, 4000), (1000, 1200)]
}

test "a speaker's next caption replaces their last, once there's been time to see it" {
  expect settled([("Ann", 0, 9000), ("Ann", 2000, 9000), ("Ann", 2100, 9000)])
    == [(0, 2000), (2000, 3000), (3000, 9000)]
}

test "an interruption waits for the caption before it, and the delay doesn't last" {
  expect settled([("Ann", 5000, 9000), ("Bob", 1000, 3000), ("Bob", 9000, 9500)])
    == [(5000, 9000), (5000, 6000), (9000, 9500)]
}

test "a caption with no time gets a second" {
  expect settled([("Ann", 5000, each(0, 5000))]) == [(5000, 6000)]
}

// The captions of one source cue, which share its time evenly.
fn parts(count: Size, name: Str, start: Int, end: Int) -> List<Request> {
  List.filled_by(count, i => Request {
    name,
    start: start + (end - start) * i / count,
    end: start + (end - start) * (i + 1) / count,
    window: Window { opens: start, closes: end + 2000 },
  })
}

fn lengths(times: [(Int, Int)]) -> List<Int> { times.map(((start, end)) => end - start) }

test "the first of two people who talk at once gives up time for the second" {
  times = times_of(parts(33, "Ann", 0, 30_000) + parts(33, "Bob", 0, 30_000))
  expect lengths(times).all(length => length >= 480) and times[65].0 == 32_000
}

test "captions that don't fit even at a millisecond each get just that" {
  times = times_of(parts(3000, "Ann", 0, 0) + parts(1, "Bob", 100, 100))
  expect times[..2999] == List.filled_by(2999, i => (i, i + 1))
  expect times[2999..] == [(2999, 3999), (2999, 3999)]
}

test "a pile of captions takes no time from those that aren't in its way" {
  pile = parts(each(500, 30_000), "Ann", 10_000, 10_000)
  times = times_of(parts(5, "Ann", 0, 0) + pile + parts(5, "Ann", 50_000, 50_000))
  expect lengths(times[..5] + times.last_items(5)).all(length => length >= 480)
}

type Voice = ann | bob | cy
type Tick = Int where 0 <= it <= 4
data Draft { voice: Voice, delay: Tick, length: Tick, size: Tick }

fn requests_of(drafts: [Draft]) -> List<Request> {
  var requests = List<Request>(), start = 0, closes = 0
  for draft in drafts {
    start += draft.delay * 300
    for part in parts(1 + draft.size, draft.voice.name, start, start + draft.length * 900) {
      closes = max(closes, part.window.closes)
      requests.push(Request { ..part, window: Window { opens: start, closes } })
    }
  }

  requests
}

fn Request.need(self) -> Int {
  if @end > @start { min(@end - @start, 1000) } else { 1000 }
}

// Returns the starts if each caption waits until its speaker's last has been up for `share`, or for
// all that it needs. Returns none if that makes any late.
fn model_starts(requests: [Request], share: Int, wish: fn(Request) -> Int) -> List<Int>? {
  var starts = List<Int>()
  for at, request in requests {
    var start = wish(request)
    for i, earlier in requests[..at] {
      wait = if earlier.name == request.name { min(earlier.need(), share) } else { 0 }
      start = max(start, starts[i] + wait)
    }

    if start > request.window.closes { return none }
    starts.push(start)
  }

  starts
}

test "captions that are in time without hurrying aren't hurried" (drafts: List<Draft>) {
  requests = requests_of(drafts)
  starts = model_starts(requests, 1000, request => request.start) else return
  for at, (start, end) in times_of(requests) {
    request = requests[at]
    next = requests[at + 1..].find_where(later => later.name == request.name)
    full = max(request.end, start + request.need())
    expect start == starts[at]
    expect end == if next is some(i) { min(full, starts[at + 1 + i]) } else { full }
  }
}

test "no caption is cut to much less than they could all have had" (drafts: List<Draft>) {
  requests = requests_of(drafts)
  shares = List.filled_by(1000, i => i + 1)
  best = shares.partition_point(share => {
    model_starts(requests, share, request => request.window.opens) is not none
  })

  for at, length in lengths(times_of(requests)) {
    expect length >= min(requests[at].need(), best * 32 / 33)
  }
}
