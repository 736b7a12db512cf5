# Reviews

## 2027-01-08, at e929c83
I tried the release build through the Go package and its command:
- 4,000 rolling meetings built from a known conversation, with shuffled cues, long names and varied options, checked for their words, speakers, labels and lateness
- 4,000 damaged or cut-off files
- speech that looks like markup, and punctuation and names in several scripts
- 16 goroutines at once, with `MaxMemory` from 1 byte to 16 MB
- very large files: a word said 200,000 times, 200,000 cues at one moment, 50,000 speakers in a cue, and the eight-hour meeting. None took over 1.2 s.

Only the speech in other scripts and the punctuation found bugs. Below, times are in seconds, names are in voice tags, and options are the defaults unless given.

### Bugs, worst first
**1. Some words in angle brackets are lost, or become a speaker, with no warning.**

```
WEBVTT

00:00:00.000 --> 00:00:04.000
<v Ann>Das ist <völlig unverständlich> bis Freitag fertig.</v>
```

- Right answer: one turn of Ann's with all of those words, as `<total unverständlich>` gives. NOTES.md says that angle brackets that aren't a known tag are kept as words, and SPEC.md that all words appear under their original speaker.
- The program gives Ann only "Das ist". "völlig" is gone, and "bis Freitag fertig." goes to a speaker named "unverständlich". With `-names`, the screen says "unverständlich: bis Freitag fertig.".
- Likewise, Ann's `Xin chào <cười> các bạn <vỗ tay> cảm ơn` (with "laughs" and "applause") becomes Ann's "Xin chào các bạn" and "cảm ơn" by "tay". `Bon <bâillement> on continue.` becomes "Bon on continue.", and `请看<b站>的视频` becomes "请看的视频".

**2. A finished sentence can be withdrawn.** With `-revised 3`, Ann 0-2 "یہ کام آسان ہے۔" and Ann 2-4 "یہ کام ضروری ہے۔". That's Urdu for "This work is easy." and "This work is necessary.", with Urdu's full stop.
- Right answer: both sentences and no revision, as the same cues give with ".". Rule 8 of NOTES.md says that the end of a sentence is never withdrawn.
- The program writes only the second sentence, and lists "آسان ہے۔" as revised.
- It happens in English too. Ann 0-2 "She said, ‘I think we can ship.’" and Ann 2-4 "We can wait." give "She said, ‘I think We can wait.". So do straight single quotes, and "(I think we can ship.)" loses "ship.)" as well. With double quotes, both sentences are kept.

**3. A whole phrase is written twice if it gains a Chinese semicolon or colon.** Ann 0-2 "我们先做测试" and Ann 2-4 "我们先做测试；然后发布".
- Right answer: the phrase once, as with "，", or with "we test first" and "we test first; then ship". NOTES.md says that a match ignores sentence punctuation after a word.
- The program writes "我们先做测试 我们先做测试；然后发布". With `-revised 3` it's written once, but a false revision is listed: "试" became "试；然后发布".
- The same doubling comes from "：" ("他说" and "他说：明天发布"), Urdu's "۔" ("یہ ٹھیک ہے" and "یہ ٹھیک ہے۔ اگلا"), Arabic's "؛" and Japanese "．".

### For the owner to decide
README.md or NOTES.md names each of these. I tried them, and they could hurt a user.

Words lost or changed, with no warning:
- "tell us" and then "US sales rose" gives "tell us sales rose". Ann's "Yes.", and then a cue with Bob's "Sure?" and Ann's "Yes.", loses her second answer.
- By default, punctuation that came late is lost, so "can we ship" and then "can we ship? Not yet" gives "can we ship Not yet".
- Unescaped `if u<v and w>x stop` gives "x stop" to a speaker named "and w". So too `mail <v.patel@example.com> today` loses the address, and "today" becomes unnamed. A link's `&copy=2` becomes `©=2`.
- If a cue has a line of spaces before its last line, and no empty line after it, that last line is lost. So is a first cue that stands right under WEBVTT with the times `00:00.00 -> 00:02.000`. Neither file is refused.

Words withdrawn, but listed:
- With `-revised 3`, "we can ship" and then "we can wait" leaves only the second.

Words shown twice:
- A Thai cue that grows without spaces is written in full each time, on lines over the limit.
- Ann 0-2 "we should", Bob 1-1.5 "mm" and Ann 2.2-4 "we should ship" shows "we should" twice, since the gap is over 100 ms. So does a source that moves Ann's line below Bob's, which is taken for scrolling.
- Names in the text, as in "Ann: we should" and then "Ann: should ship", hide the overlap. So does a voice tag whose name looks the same but has a direction mark, or another encoding of "José". That also makes two speakers of one.

Times:
- Bob's "Stop, that number is wrong." at 2-4, during Ann's full 0-30 cue, is shown at 25.7 for one second.
- Ann 0-0.2 "We ship on Friday.", which the next cue keeps on screen until 6 above Bob's "Good.", is shown for only 0.2 s. It's listed as too fast.
- An 81-character name gets a cue to itself, and its fast passage has no text.
- One time with a short fraction, such as `0:0:0.0`, gets the whole file refused.
