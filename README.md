# Meeting Caption Cleanup

A library, written in Stet for Go programs, that turns rolling WebVTT meeting captions into steady ones. It drops the words that each cue repeats from the last, rebuilds each person's turns, writes new cues within line limits, and lists the passages that are too fast to read. It can also follow a live recognizer's corrections, and show who is speaking. It only works on the bytes that you pass it, so your service keeps the files.

## Try it
You need Go 1.24 or later, and a C compiler for cgo.

```sh
stet release captions.stet --lib c -o go/lib
cd go
go run ./cmd/steady ../examples/meeting.vtt
```

That turns the three rolling cues of [examples/meeting.vtt](examples/meeting.vtt) into these, and says on standard error that Bob's is too fast. Put `-turns` before the file for a transcript, or `-h` for the other options.

```
WEBVTT

1
00:00:01.000 --> 00:00:04.000
<v Ann Lee>Shall we ask R&amp;D to ship on Friday?</v>

2
00:00:04.000 --> 00:00:05.000
<v Bob>On Friday? No, no, that's too soon.</v>
```

## Call it from Go
Build the library as above. In your module, run `go mod edit -require captions@v0.0.0 -replace captions=PATH/go`, where PATH is this folder, and then `import "captions"`.

```go
options := captions.DefaultOptions()
options.MaxMemory = 1 << 30

result, err := captions.Clean(file, options)
if err != nil {
	return err
}
fmt.Print(result.VTT)
for _, passage := range result.FastPassages {
	fmt.Println(passage.StartMs, passage.Speaker, passage.Text)
}
```

| Option | Default | Meaning |
|-|-|-|
| `MaxLineLength` | 42 | Characters in a line |
| `MaxLines` | 2 | Lines in a cue |
| `MaxCharsPerSecond` | 20 | A faster cue is listed |
| `MaxGap` | 500 ms | Cues that are further apart don't adjoin. With somebody else's cue between them, the limit is at most 100 ms |
| `MaxRevisedWords` | 0 | Words that one revision may withdraw, from 0 to 10. Above 0, corrections are followed, as below |
| `ShowNames` | off | Begins each turn's captions with its speaker's name, as below |
| `MaxMemory` | no limit | Bytes that one call may use. Set it if people upload the files |

The result also has the `Turns`, the `Revisions`, a count of `DroppedWords`, and a count of `BackwardCues`, which ended before they started. Their words are kept, at a guessed time.

However long people talk at once, a cue starts at most two seconds after its first word, and every word before that one, has left the source's screen. Cues are shown for less time to keep up, and those that become too fast are listed. Each needs a millisecond, so thousands at one moment can run over.

A file is refused with a `*ReadError` that names the line if it isn't UTF-8 or WebVTT, or has unreadable times, a mistyped arrow such as `->` between them, or text outside any cue. The other errors are `ErrBadOptions` and `ErrTooLarge`. Goroutines may call at once. An eight-hour meeting with a cue for every word takes about a second and 140 MB.

## Showing who is speaking
Names are written in voice tags, which a browser doesn't display, so its reader can't tell who said what, or that the speaker changed. Set `ShowNames`, or the command's `-names`, if the captions will be played in a browser, or in any other player that hides voice tags. Leave it off if your player shows them itself, or if the source already has names in its text, since the reader would get each name twice.

Each turn's captions then begin with a label, which is the whole name and a colon:

```
<v Ann Lee>Ann Lee: Shall we ship?</v>
```

- A turn is labelled once, however many cues or pauses it has. Someone who goes on after an interruption is labelled again.
- A turn with no name is labelled "(unnamed):", unless it's the meeting's first. So a file that names nobody has no labels.
- A label isn't in the text of a turn, a fast passage or a revision, and the same spoken words are written with labels as without.
- A label does count toward the line limits and the reading speed. So cues may break and be timed differently, and more of them may be listed as too fast.

## Following corrections
A live recognizer changes its mind, so that "we should shift" becomes "we should ship on Friday". By default the reader gets both. Set `MaxRevisedWords`, or the command's `-revised N`, if your files come from such a recognizer and their transcripts show phrases twice, a little differently, or lack punctuation that came late. Start with 3, since a larger number is likelier to withdraw a real phrase. Leave it at 0 for captions that a person wrote, or that never rewrite a word.

Above 0:
- If a speaker's cue repeats nothing, but would repeat at least two words once the last few of their adjoining cue were gone, those few are withdrawn. They're in no caption, turn or fast passage, and take up no time.
- A repeated word is written as the last cue to show it has it, so "can we ship" and then "Can we ship? Not yet." keeps its question mark.
- Each revision is in `Revisions`, with its `Speaker`, the later cue's `StartMs`, the `Withdrawn` words and their `Replacement`, which may be empty. Show these to the reader, since a real phrase can look like a revision. `DroppedWords` still counts only repeats.

The command prints them on standard error, after the fast passages:

```
revised: [0:00:02] Ann: "shift" became "ship on Friday"
```

An eight-hour meeting with a revision in every other cue takes about half as long again as one with none.

## Limits
The worst come first. Where two texts are given, they're one speaker's adjoining cues.

### Words are lost, or their meaning changes
Nothing warns the reader of these.
- **When corrections are followed, a comma that's swapped for a space can reverse a Chinese sentence.** Neither of them is written, so "不，要" (No, we must) and then "不 要发布" gives "不要发布" (Don't release).
- **When they aren't followed, a comma that comes late can reverse one too.** Late punctuation is lost, so "can we ship" and then "can we ship? Not yet" gives "can we ship Not yet". Between the repeated words and the new ones, a space stands in its place, so "不" and then "不，要发布。" gives "不 要发布。". Further back, nothing does, so "不要" and then "不，要发布。" (No, we must release) gives "不要发布。" (Don't release). Set `MaxRevisedWords` above 0 if your Chinese or Japanese source adds punctuation that way.
- A word that was really said twice can be lost, since one word, or one Chinese character, is enough to be overlap. "tell us" and then "US sales rose" loses "US".
- Words that are said again can be lost even if someone else's new words stand above them, since a source may give each speaker a fixed line. Ann's "Yes.", and then a cue with Bob's "Sure?" and Ann's "Yes.", loses her second answer.
- Speech that looks like a voice tag is read as one, unless it's escaped. `mail <v.patel@example.com> today` loses the address, and "today" becomes unnamed. `if u<v and w>x stop` gives "x stop" to a speaker named "and w".
- Escapes are read as in HTML, so an unescaped `&copy=2` in a link becomes `©=2`.
- A damaged file may be misread, and not refused. A cue loses its last line if a line of spaces stands above that line and the next cue's times are right below it. A first cue that's right under "WEBVTT" is lost if both its arrow and a time are mistyped. If two files are joined with no empty line, the second "WEBVTT" becomes a word.

### Real words are withdrawn
These only happen when corrections are followed, and the words are then listed in `Revisions`.
- A real phrase can look like a correction. An unpunctuated "we can ship" and then "we can wait" leaves only the second. In Chinese or Japanese, two characters are enough to match.
- A full stop inside a word doesn't end a sentence, since it may be the one in "example.com". So "ship.OK", "Python．OK", "Python｡OK" and Urdu's "ہے۔یہ" are one word each, and can be withdrawn. Between such words, only "。", "？" and "！" end a sentence without a space.

### It's unclear who is speaking
- Only a voice tag names a speaker. "Ann: hello" in a cue's text is speech, and text outside a voice tag is unnamed, whoever spoke before it. With `ShowNames`, `<v Ann>Ann: hello` is shown as "Ann: Ann: hello".
- Names have to match exactly, apart from whitespace. So two encodings of "José" are two speakers, and so are a name with a direction mark and the same name without it.
- With `ShowNames`, an interruption's label can appear along with someone else's unlabelled cue. If Bob interrupts a turn of Ann's that fills two cues, her second can start in the same millisecond as "Bob: No, that's wrong.", and a reader could take it for his.

### A phrase is shown twice
A phrase is doubled whenever its overlap isn't found. The way that the source arranges its cues can cause that:
- The source has a cue for each row of the screen. Only a speaker's latest cue is matched.
- Somebody else's cue comes between two of a speaker's, and those are over 100 ms apart.
- The source moves a speaker's line below someone else's, which is taken for scrolling.
- The speaker's name is in the text, or is missing or written differently in one of the cues.
- The recognizer corrects a word, and corrections aren't followed. Even if they are, both versions are shown if the correction leaves fewer than two words to match, changes a finished sentence or reaches back more than `MaxRevisedWords`, or if its cue has scrolled or happens to begin with the word that the last one ended on.

So can the way that the words are written. Following corrections turns some of these into one phrase and a false revision.
- The later cue has a leading ellipsis, as in "we can ship..." and then "...can ship now".
- A word gains a dash with no spaces, as in "we can ship" and then "we can ship—unless".
- Thai, or another script that has no spaces and isn't Chinese or Japanese, grows without a space.
- A Latin word or a number grows a letter at a time, even in Chinese or Japanese, as in "我们用Ja" and then "我们用Java".
- A Chinese cue ends at an opening bracket, as in "我们用（" and then "我们用（新的）".
- A word gains a closing bracket such as "）", or "；", "：" or "؛", as in "（我们先做测试" and then "（我们先做测试）然后".
- French punctuation arrives among the repeated words with its space, as in "on peut livrer demain" and then "On peut livrer ? Demain matin", or is taken away again.
- A Turkish "i" or "ı" becomes a capital, as in "iyi günler" and then "İyi günler herkese".

### Words come late, or go by too fast
- All words keep one order, so an interruption of a long cue waits. In a 30-second cue, it can be shown 25 seconds after it was said.
- Words that the source keeps on screen above someone else's new words aren't given that time. They may be shown for only as long as their first cue, and are then listed if that's too fast.
- A label that leaves no room for a word gets a cue to itself, or several, and the words wait for up to a second for each. If such a cue is too fast, its passage may have no text.

### The text is harder to read
- A no-break space becomes a plain one, and a line or a cue may break there. So "250 000 euros" can be split after "250", and a French "?" can get a line to itself.
- A word that's longer than a line is kept whole, so its line is over the limit. Thai text with no spaces counts as one word.
- When corrections are followed, the last spelling wins even if it's worse. If a source puts a capital on each cue's first word, those capitals end up in the middle of sentences.

### The reader gets no captions
- One unreadable time gets the whole file refused, even if it only has a short fraction, as in `0:0:0.0`.
- `go mod vendor` breaks a service's build, since it doesn't copy the library's C files in go/lib. Leave the service unvendored, or build it with `-mod=mod`.

[NOTES.md](NOTES.md) has the rules that must always hold, and the finer points.

## What's proved
These are proved of `clean`, the function that Go calls, for any file and any valid options, whenever it returns. They're about the words and speakers that were found in the file. Finding those, and writing the new cues out as WebVTT, is only tested. So is which words end a sentence or have punctuation after them, which several rules depend on.
- A word is dropped only if it's among a speaker's first words in a cue, and those match the end of that speaker's latest cue, once any withdrawn words are off. The two cues have to adjoin: the gap is within `MaxGap`, and within 100 ms if somebody else's cue came in between.
- The longest such match is always dropped, with two exceptions. A cue that begins with the end of the one before, speakers and all, has scrolled, so the rest of it is new and is kept. And a single word is kept if it ended a sentence in a longer cue and comes back written differently.
- Matching ignores only invisible marks, the shape of an apostrophe, case, how an accent is encoded, and certain quotes and punctuation around a word. [cleanup/spelling.stet](cleanup/spelling.stet) lists those, with Unicode's list of the marks that end a sentence, and any other mark stops a match. Case and accents are handled by Stet's Unicode library, and it's only tested that this ignores nothing more.
- A cue with no words has no say in which words are dropped.
- Words are withdrawn exactly when a speaker's cue adjoins their latest, hasn't scrolled, and repeats none of it, but would repeat at least two words if those were gone. They're the fewest that will do, from the end of that latest cue, at most `MaxRevisedWords`, and none was found to end a sentence.
- All remaining words appear once, in order, under their original speaker. For each speaker, the words that are written, dropped and withdrawn add up to the words in their cues.
- A word that its cue attached to punctuation gains a space in just two cases, apart from following a label: if `MaxRevisedWords` is 0 and the word that's written before it has no punctuation, or if the two would be read as one. Whether they would is only tested.
- With `ShowNames` off, the captions have those words and nothing else. With it on, they have the same words, and a label before each turn but an unnamed first one. Each label is in a cue of the person whose words follow it. That a label shows their name, and isn't blank or someone else's, is only tested.
- With `MaxRevisedWords` at 0, nothing is withdrawn and each word keeps its first spelling. Above 0 it has its last, which always matches the first.
- `Revisions` has each speaker's revisions in order, under their name, with the later cue's start and both texts as the source showed them, and nothing else. The order between different speakers' revisions is only tested.
- Every cue ends after it starts, the cues start in order, and nobody has two on screen at once.
- Every cue keeps to `MaxLines` and `MaxLineLength`, except that a word longer than a line stands alone. A line's length is its spaces and each word's visible characters, a label's too, as Stet's Unicode library counts them.
- A cue is in a listed passage exactly when it's over `MaxCharsPerSecond`, by the same count. The passages are in order, share no cue, and have their own cues' speaker, times and spoken words, without any label.
- There's one turn for each run of one speaker's cues, with its times and all of its spoken words, without its label.
- `DroppedWords` and `BackwardCues` are exact. Once a file's cues have been read, no later step refuses it.

The two-second limit on lateness is only partly proved. Each cue is given a deadline, and is proved to start by it, unless it starts together with an earlier cue, or a millisecond after one of its own speaker's. That the deadline is two seconds after the words leave the source's screen is only tested.

One part of the format is proved too: a time of under 2^32 hours reads back as it was written.

## What's only tested
- The rest of reading and writing WebVTT: which files are refused, that no word is skipped, the order of the cues, dividing text into words, and finding each word's speaker. Generated names and words are written and read back.
- That words in brackets are kept, under their speaker, whatever character follows a tag's name.
- That each script's full stop, question mark and exclamation mark acts as "." does, behind any closing quote or bracket. They're compared with Unicode's lists.
- That a Chinese or Japanese sentence which grows a character at a time is written once, and that two words aren't run together where every cue had punctuation between them.
- Which characters are invisible marks, such as `&lrm;`, and that they change nothing that can be seen.
- That a cue with no words changes nothing else, apart from `BackwardCues`.
- The written file as a whole. Generated meetings vary the spellings, the speakers, the order of cues and every option but `MaxMemory`. The written words, the labels and the revisions are compared with a plain model, and the turns and fast passages with the written cues.
- That a conversation comes back exactly from cues that scroll over it, even if people repeat themselves or roll at once.
- That a meeting is timed as though no cue had shown its withdrawn words, and that a respelled word keeps its time.
- That no cue starts before the source showed its first word, or more than two seconds late, beyond what a millisecond for each cue forces. Generated meetings are compared with a plain model of when each word is on screen.
- That catching up shares the time evenly, and changes no times where nothing is late. How near the times otherwise are to the original's.
- That a label stays with its first word wherever there's room, and takes none of the words' time.
- Where lines and cues break, where one passage ends and the next begins, and a passage's `CharsPerSecond`.
- That a call finishes without a panic, even on a damaged file.
- The Go package and its command, including concurrent calls and very large files.

Options, and any index or sum that the compiler couldn't prove safe, are checked at run time. So is that no word of the source is marked as a label. A failed check is returned as an error.

## Where things are
- captions.stet is the interface, and speech.stet has the words and cues that the steps share.
- webvtt/ reads and writes the format.
- cleanup/ has the steps, in this order: overlap (with seam, spelling and revision), revision_list, corrections (with its laws in accounting), timing, spacing, labels, layout, deadlines, schedule (with catch_up) and pace.
- tests/ compares whole files with plain models and known answers.
- go/ has the Go package and the command. test/hosts.sh runs their tests.
