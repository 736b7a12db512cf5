import ./samples { cue, default_reach }

fn kept(cues: [Cue]) -> Text {
  remove(cues, default_reach).map(each => speech.join_words(each.words)).join("|")
}

// What's kept of cues that follow each other with no gaps.
fn rolled(texts: Str) -> Text {
  parts = texts.split_text("|")
  kept(List.filled_by(parts.size, i => cue(i * 1000, i * 1000 + 1000, parts[i])))
}

test "growing, sliding and scrolling cues all lose their overlap" {
  expect rolled("we|we should|we should ship") == "we|should|ship"
  expect rolled("we should ship|should ship on|ship on Friday") == "we should ship|on|Friday"
  expect rolled("a b\nc d|c d|c d\ne f") == "a b c d||e f"
}

test "a repeat that isn't at the seam is kept" {
  expect rolled("it is very very|very very very good") == "it is very very|very good"
  expect rolled("we should ship|we should wait") == "we should ship|we should wait"
  expect rolled("ship it|do ship it") == "ship it|do ship it"
}

test "one speaker's echo of another is kept" {
  expect rolled("<v Ann>on Friday|<v Bob>on Friday|on Friday") == "on Friday|on Friday|on Friday"
}

test "speakers who share cues roll separately" {
  expect rolled("<v Ann>a b|<v Ann>a b<v Bob>b<v Ann>c|<v Ann>b<v Bob>b<v Ann>c d") == "a b|b c|d"
}

test "an answer that's given again after the first has scrolled off is kept" {
  expect rolled("<v Ann>Yes.<v Bob>Sure?|<v Bob>Sure?<v Ann>Yes.") == "Yes. Sure?|Yes."
}

test "revised case and punctuation still match, but a changed meaning doesn't" {
  expect rolled("it's friday|“It’s Friday,” he said") == "it's friday|he said"
  expect rolled("Okay.|Okay, so") == "Okay.|so"
  expect rolled("so we're|were you there") == "so we're|were you there"

  word = each("-5", ".5", "5%", "$5", "[5]")
  expect rolled("say {word}|5 more") == "say {word}|5 more"
}

test "a new sentence may begin with the word that ended the last" {
  expect rolled("Did I say no?|No, I said yes") == "Did I say no?|No, I said yes"
  expect rolled("Did I say no?|no? I said yes") == "Did I say no?|I said yes"
}

test "cues adjoin across a gap up to the limit" {
  expect kept([cue(0, 1000, "hello"), cue(1500, 2000, "hello")]) == "hello|"
  expect kept([cue(0, 1000, "hello"), cue(1501, 2000, "hello")]) == "hello|hello"
}

test "cues adjoin across another cue only if they all but touch" {
  between = cue(900, 1000, "<v Bob>sure?")
  first = cue(0, 1000, "<v Ann>yes")
  expect kept([first, between, cue(each(1000, 1100), 2000, "<v Ann>yes I am")]).ends_with("|I am")
  expect kept([first, between, cue(1101, 2000, "<v Ann>yes I am")]).ends_with("|yes I am")
}

test "only a speaker's latest cue is matched, even while an older one is on screen" {
  older = cue(0, 9000, "<v Ann>ship it")
  latest = cue(1000, each(1100, 2000), "<v Ann>or wait")
  expect kept([older, latest, cue(2000, 3000, "<v Ann>ship it now")]).ends_with("|ship it now")
}
