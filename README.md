# Meeting Caption Cleanup

This library makes a meeting's live captions easy to read afterward, for someone who is deaf or can't play the sound. Live captions roll, so each timed block of text, called a cue, repeats part of the one before. The library reads such a WebVTT file, drops the repeated words, and writes steady captions that are divided by speaker and keep to line limits. It also returns a transcript of each person's turns, and lists the passages that are too fast to read. If you ask, it follows a speech recognizer's corrections, and shows who is speaking.

It's written in Stet, for Go programs to call, and comes with a small command. It only works on the bytes that you pass it, so your service keeps the files.

## Try it
You need Stet, Go 1.24 or later, and a C compiler for cgo. From this folder, build the library and run the command on the example:

```sh
stet release captions.stet --lib c -o go/lib
cd go
go run ./cmd/steady ../examples/meeting.vtt
```

[examples/meeting.vtt](examples/meeting.vtt) has three rolling cues:

```
WEBVTT

00:00:01.000 --> 00:00:02.000
<v Ann Lee>Shall we ask

00:00:02.000 --> 00:00:04.000
<v Ann Lee>we ask R&amp;D to ship on Friday?

00:00:04.000 --> 00:00:05.000
<v Ann Lee>on Friday?</v>
<v Bob>On Friday? No, no, that's too soon.</v>
```

The command prints these two in their place:

```
WEBVTT

1
00:00:01.000 --> 00:00:04.000
<v Ann Lee>Shall we ask R&amp;D to ship on Friday?</v>

2
00:00:04.000 --> 00:00:05.000
<v Bob>On Friday? No, no, that's too soon.</v>
```

On standard error, it says that Bob's cue is too fast:

```
too fast (35.0 characters a second): [0:00:04] Bob: On Friday? No, no, that's too soon.
```

Put `-turns` before the file to get a transcript, or `-h` to see the other options.

## Call it from Go
Build the library as above. In your module, run `go mod edit -require captions@v0.0.0 -replace captions=PATH/go`, where PATH is this folder. This program then cleans up the file on its standard input:

```go
package main

import (
	"fmt"
	"io"
	"log"
	"os"

	"captions"
)

func main() {
	file, err := io.ReadAll(os.Stdin)
	if err != nil {
		log.Fatal(err)
	}

	options := captions.DefaultOptions()
	options.MaxMemory = 1 << 30
	result, err := captions.Clean(file, options)
	if err != nil {
		log.Fatal(err)
	}

	fmt.Print(result.VTT)
	for _, passage := range result.FastPassages {
		log.Printf("too fast at %d ms: %s: %s", passage.StartMs, passage.Speaker, passage.Text)
	}
}
```

| Option | Default | Meaning |
|-|-|-|
| `MaxLineLength` | 42 | Characters in a line |
| `MaxLines` | 2 | Lines in a cue |
| `MaxCharsPerSecond` | 20 | A faster cue is listed |
| `MaxGap` | 500 ms | Cues that are further apart don't adjoin. With somebody else's cue between them, the limit is at most 100 ms |
| `MaxRevisedWords` | 0 | Words that one revision may withdraw, from 0 to 10. Above 0, corrections are followed, as below |
| `ShowNames` | off | Begins each turn's captions with its speaker's name, as below |
| `MaxMemory` | no limit | Bytes that one call may use. Set it if people upload the files |

The result also has the `Turns`, the `Revisions`, a count of `DroppedWords`, and a count of `BackwardCues`, which ended before they started. Their words are kept, at a guessed time.

However long people talk at once, a cue starts at most two seconds after its first word, and every word before that one, has left the source's screen. Cues are shown for less time to keep up, and those that become too fast are listed. Each needs a millisecond, so thousands at one moment can run over.

A file is refused with a `*ReadError` that names the line if it isn't UTF-8 or WebVTT, or has unreadable times, a mistyped arrow such as `->` between them, or text outside any cue. The other errors are `ErrBadOptions` and `ErrTooLarge`. Goroutines may call at once. An eight-hour meeting with a cue for every word takes about a second and 130 MB.

## Showing who is speaking
Names are written in voice tags, which a browser doesn't display, so its reader can't tell who said what, or that the speaker changed. Set `ShowNames`, or the command's `-names`, if the captions will be played in a browser, or in any other player that hides voice tags. Leave it off if your player shows them itself, or if the source already has names in its text, since the reader would get each name twice.

Each turn's captions then begin with a label, which is the whole name and a colon:

```
<v Ann Lee>Ann Lee: Shall we ship?</v>
```

- A turn is labelled once, however many cues or pauses it has. Someone who goes on after an interruption is labelled again.
- A turn with no name is labelled "(unnamed):", unless it's the meeting's first. So a file that names nobody has no labels.
- A label isn't in the text of a turn, a fast passage or a revision, and the same spoken words are written with labels as without.
- A label does count toward the line limits and the reading speed. So cues may break and be timed differently, and more of them may be listed as too fast.

## Following corrections
A live recognizer changes its mind, so that "we should shift" becomes "we should ship on Friday". By default the reader gets both. Set `MaxRevisedWords`, or the command's `-revised N`, if your files come from such a recognizer and their transcripts show phrases twice, a little differently, or lack punctuation that came late. Start with 3, since a larger number is likelier to withdraw a real phrase. Leave it at 0 for captions that a person wrote, or that never rewrite a word.

Above 0:
- If a speaker's cue repeats nothing, but would repeat at least two words once the last few of their adjoining cue were gone, those few are withdrawn. They're in no caption, turn or fast passage, and take up no time.
- A repeated word is written as the last cue to show it has it, so "can we ship" and then "Can we ship? Not yet." keeps its question mark.
- Each revision is in `Revisions`, with its `Speaker`, the later cue's `StartMs`, the `Withdrawn` words and their `Replacement`, which may be empty. Show these to the reader, since a real phrase can look like a revision. `DroppedWords` still counts only repeats.

The command prints them on standard error, after the fast passages:

```
revised: [0:00:02] Ann: "shift" became "ship on Friday"
```

An eight-hour meeting with a revision in every other cue takes about half as long again as one with none.

## Limits
The worst come first. Where two texts are given, they're one speaker's adjoining cues.

### Words are lost, or their meaning changes
Nothing warns the reader of these.
- **When corrections are followed, a comma that's swapped for a space can reverse a Chinese sentence.** Neither of them is written, so "不，要" (No, we must) and then "不 要发布" gives "不要发布" (Don't release).
- **When they aren't followed, a comma that comes late can reverse one too.** Late punctuation is lost, so "can we ship" and then "can we ship? Not yet" gives "can we ship Not yet". Between the repeated words and the new ones, a space stands in its place, so "不" and then "不，要发布。" gives "不 要发布。". Further back, nothing does, so "不要" and then "不，要发布。" (No, we must release) gives "不要发布。" (Don't release). Set `MaxRevisedWords` above 0 if your Chinese or Japanese source adds punctuation that way.
- A word that was really said twice can be lost, since one word, or one Chinese character, is enough to be overlap. "tell us" and then "US sales rose" loses "US".
- Words that are said again can be lost even if someone else's new words stand above them, since a source may give each speaker a fixed line. Ann's "Yes.", and then a cue with Bob's "Sure?" and Ann's "Yes.", loses her second answer.
- Speech that looks like a voice tag is read as one, unless it's escaped. `mail <v.patel@example.com> today` loses the address, and "today" becomes unnamed. `if u<v and w>x stop` gives "x stop" to a speaker named "and w".
- Escapes are read as in HTML, so an unescaped `&copy=2` in a link becomes `©=2`.
- A damaged file may be misread, and not refused. A cue loses its last line if a line of spaces stands above that line and the next cue's times are right below it. A first cue that's right under "WEBVTT" is lost if both its arrow and a time are mistyped. If two files are joined with no empty line, the second "WEBVTT" becomes a word.

### Real words are withdrawn
These only happen when corrections are followed, and the words are then listed in `Revisions`.
- A real phrase can look like a correction. An unpunctuated "we can ship" and then "we can wait" leaves only the second. In Chinese or Japanese, two characters are enough to match.
- A full stop inside a word doesn't end a sentence, since it may be the one in "example.com". So "ship.OK", "Python．OK", "Python｡OK" and Urdu's "ہے۔یہ" are one word each, and can be withdrawn. Between such words, only "。", "？" and "！" end a sentence without a space.

### It's unclear who is speaking
- Only a voice tag names a speaker. "Ann: hello" in a cue's text is speech, and text outside a voice tag is unnamed, whoever spoke before it. With `ShowNames`, `<v Ann>Ann: hello` is shown as "Ann: Ann: hello".
- Names have to match exactly, apart from whitespace. So two encodings of "José" are two speakers, and so are a name with a direction mark and the same name without it.
- With `ShowNames`, an interruption's label can appear along with someone else's unlabelled cue. If Bob interrupts a turn of Ann's that fills two cues, her second can start in the same millisecond as "Bob: No, that's wrong.", and a reader could take it for his.

### A phrase is shown twice
A phrase is doubled whenever its overlap isn't found. The way that the source arranges its cues can cause that:
- The source has a cue for each row of the screen. Only a speaker's latest cue is matched.
- Somebody else's cue comes between two of a speaker's, and those are over 100 ms apart.
- The source moves a speaker's line below someone else's, which is taken for scrolling.
- The speaker's name is in the text, or is missing or written differently in one of the cues.
- The recognizer corrects a word, and corrections aren't followed. Even if they are, both versions are shown if the correction leaves fewer than two words to match, changes a finished sentence or reaches back more than `MaxRevisedWords`, or if its cue has scrolled or happens to begin with the word that the last one ended on.

So can the way that the words are written. Following corrections turns some of these into one phrase and a false revision.
- The later cue has a leading ellipsis, as in "we can ship..." and then "...can ship now".
- A word gains a dash with no spaces, as in "we can ship" and then "we can ship—unless".
- Thai, or another script that has no spaces and isn't Chinese or Japanese, grows without a space.
- A Latin word or a number grows a letter at a time, even in Chinese or Japanese, as in "我们用Ja" and then "我们用Java".
- A Chinese cue ends at an opening bracket, as in "我们用（" and then "我们用（新的）".
- A word gains a closing bracket such as "）", or "；", "：" or "؛", as in "（我们先做测试" and then "（我们先做测试）然后".
- French punctuation arrives among the repeated words with its space, as in "on peut livrer demain" and then "On peut livrer ? Demain matin", or is taken away again.
- A Turkish "i" or "ı" becomes a capital, as in "iyi günler" and then "İyi günler herkese".

### Words come late, or go by too fast
- All words keep one order, so an interruption of a long cue waits. In a 30-second cue, it can be shown 25 seconds after it was said.
- Words that the source keeps on screen above someone else's new words aren't given that time. They may be shown for only as long as their first cue, and are then listed if that's too fast.
- A label that leaves no room for a word gets a cue to itself, or several, and the words wait for up to a second for each. If such a cue is too fast, its passage may have no text.

### The text is harder to read
- A no-break space becomes a plain one, and a line or a cue may break there. So "250 000 euros" can be split after "250", and a French "?" can get a line to itself.
- A word that's longer than a line is kept whole, so its line is over the limit. Thai text with no spaces counts as one word.
- When corrections are followed, the last spelling wins even if it's worse. If a source puts a capital on each cue's first word, those capitals end up in the middle of sentences.

### The reader gets no captions
- One unreadable time gets the whole file refused, even if it only has a short fraction, as in `0:0:0.0`.
- `go mod vendor` breaks a service's build, since it doesn't copy the library's C files in go/lib. Leave the service unvendored, or build it with `-mod=mod`.

[NOTES.md](NOTES.md) has the rules that must always hold, and the finer points.

## What's proved, and what's only tested
What's called proved here holds of `clean`, the function that Go calls, for any file and any valid options, whenever it returns. The proofs are about the words and speakers that were found in the file. Finding those, and writing the new cues out as WebVTT, is only tested. So is which words end a sentence or have punctuation after them, which several rules depend on.

To check it all, run `stet prove --thorough` and then `stet test --thorough --scripts`.

### Which words are kept
This is proved:
- A word is dropped only if it's among a speaker's first words in a cue, and those match the end of that speaker's latest cue, once any withdrawn words are off. The two cues have to adjoin: the gap is within `MaxGap`, and within 100 ms if somebody else's cue came in between.
- The longest such match is always dropped, with two exceptions. A cue that begins with the end of the one before, speakers and all, has scrolled, so the rest of it is new and is kept. And a single word is kept if it ended a sentence in a longer cue and comes back written differently, as in "Did I say no?" and then "No, I said yes".
- Matching ignores only invisible marks, the shape of an apostrophe, case, how an accent is encoded, and certain quotes and punctuation around a word. [cleanup/spelling.stet](cleanup/spelling.stet) lists those, with Unicode's list of the marks that end a sentence, and any other mark stops a match.
- A cue with no words has no say in which words are dropped.
- All remaining words appear once, in order, under their original speaker. For each speaker, the words that are written, dropped and withdrawn add up to the words in their cues. `DroppedWords` is exact.

This is only tested:
- Stet's Unicode library, which handles case and accents, ignores nothing more than those.
- The invisible marks are the right ones, such as `&lrm;`, and they change nothing that can be seen.
- A cue with no words changes nothing else, apart from `BackwardCues`.
- A conversation comes back exactly from cues that scroll over it, even if people repeat themselves or roll at once.
- A Chinese or Japanese sentence that grows a character at a time is written once.

### Corrections
This is proved:
- Words are withdrawn exactly when a speaker's cue adjoins their latest, hasn't scrolled, and repeats none of it, but would repeat at least two words if those were gone. They're the fewest that will do, from the end of that latest cue, at most `MaxRevisedWords`, and none was found to end a sentence.
- With `MaxRevisedWords` at 0, nothing is withdrawn and each word keeps its first spelling. Above 0 it has its last, which always matches the first.
- `Revisions` has each speaker's revisions in order, under their name, with the later cue's start and both texts as the source showed them, and nothing else.

This is only tested:
- Different speakers' revisions are in the right order.
- Each script's full stop, question mark and exclamation mark acts as "." does, behind any closing quote or bracket. They're compared with Unicode's lists.
- A meeting is timed as though no cue had shown its withdrawn words, and a respelled word keeps its time.

### Lines, spaces and labels
This is proved:
- Every cue keeps to `MaxLines` and `MaxLineLength`, except that a word longer than a line stands alone. A line's length is its spaces and each word's visible characters, a label's too, as Stet's Unicode library counts them.
- A word that its cue attached to punctuation gains a space in just two cases, apart from following a label. One is that `MaxRevisedWords` is 0 and the word that's written before it has no punctuation. The other is that the two were found to read as one word.
- With `ShowNames` off, the captions have the remaining words and nothing else. With it on, they have the same words, and a label before each turn but an unnamed first one. Each label is in a cue of the person whose words follow it.

This is only tested:
- Lines and cues break in the right places.
- Two words that would read as one are found, and two words aren't run together where every cue had punctuation between them.
- A label shows its speaker's name, and isn't blank or someone else's. It stays with its first word wherever there's room, and takes none of the words' time.

### Times
This is proved:
- Every cue ends after it starts, the cues start in order, and nobody has two on screen at once.
- Each cue is given a deadline and starts by it, unless it starts together with an earlier cue, or a millisecond after one of its own speaker's.

This is only tested:
- That deadline is two seconds after the words leave the source's screen. No cue starts before the source showed its first word, or more than two seconds late, beyond what a millisecond for each cue forces.
- Catching up shares the time evenly, and changes no times where nothing is late. The times are otherwise near the original's.

### Turns and fast passages
This is proved:
- There's one turn for each run of one speaker's cues, with its times and all of its spoken words, without its label.
- A cue is in a listed passage exactly when it's over `MaxCharsPerSecond`, with its characters counted as for a line's length. The passages are in order, share no cue, and have their own cues' speaker, times and spoken words, without any label.

This is only tested:
- One passage ends and the next begins in the right place, and a passage's `CharsPerSecond` is right.

### Reading, writing and calling
This is proved:
- A time of under 2^32 hours reads back as it was written.
- Once a file's cues have been read, no later step refuses it. `BackwardCues` is exact.

This is only tested:
- The right files are refused, no word is skipped, the cues are put in order, text is divided into the right words, and each word gets its speaker. Generated names and words are written and read back.
- Words in brackets are kept, under their speaker, whatever character follows a tag's name.
- The written file is right as a whole. Generated meetings vary the spellings, the speakers, the order of cues and every option but `MaxMemory`. The written words, the labels, the revisions and the lateness are compared with a plain model, and the turns and fast passages with the written cues.
- A call finishes without a panic, even on a damaged file.
- The Go package and its command work, even with concurrent calls and very large files.

The options are checked on every call, and so is any index or sum that the compiler couldn't prove safe. So is that no word of the source is marked as a label. A failed check is returned as an error.

## Where things are
- captions.stet is the interface, and speech.stet has the words and cues that the steps share.
- webvtt/ reads and writes the format.
- text/ divides text into words, and says which marks are punctuation and which are invisible.
- cleanup/ has the steps, in this order: overlap (with seam, spelling and revision, and its specification in overlap_rules), revision_list, corrections (with its laws in accounting), timing, spacing, labels, layout, deadlines, schedule (with catch_up) and pace.
- A module's own tests are in the .tests file beside it. tests/ checks whole files, and each file there is named for its rule, apart from plain_model.tests, which compares the whole result with a slow model. What they share is in tests/helpers/.
- go/ has the Go package and the command. test/hosts.sh runs their tests.
