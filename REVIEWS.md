# Reviews

## 2027-01-08, at e929c83
I tried the release build through the Go package and its command:
- 4,000 rolling meetings built from a known conversation, with shuffled cues, long names and varied options, checked for their words, speakers, labels and lateness
- 4,000 damaged or cut-off files
- speech that looks like markup, and punctuation and names in several scripts
- 16 goroutines at once, with `MaxMemory` from 1 byte to 16 MB
- very large files: a word said 200,000 times, 200,000 cues at one moment, 50,000 speakers in a cue, and the eight-hour meeting. None took over 1.2 s.

Only the speech in other scripts and the punctuation found bugs. Below, times are in seconds, names are in voice tags, and options are the defaults unless given.

### Bugs, worst first
**1. Some words in angle brackets are lost, or become a speaker, with no warning.**

```
WEBVTT

00:00:00.000 --> 00:00:04.000
<v Ann>Das ist <völlig unverständlich> bis Freitag fertig.</v>
```

- Right answer: one turn of Ann's with all of those words, as `<total unverständlich>` gives. NOTES.md says that angle brackets that aren't a known tag are kept as words, and SPEC.md that all words appear under their original speaker.
- The program gives Ann only "Das ist". "völlig" is gone, and "bis Freitag fertig." goes to a speaker named "unverständlich". With `-names`, the screen says "unverständlich: bis Freitag fertig.".
- Likewise, Ann's `Xin chào <cười> các bạn <vỗ tay> cảm ơn` (with "laughs" and "applause") becomes Ann's "Xin chào các bạn" and "cảm ơn" by "tay". `Bon <bâillement> on continue.` becomes "Bon on continue.", and `请看<b站>的视频` becomes "请看的视频".

**2. A finished sentence can be withdrawn.** With `-revised 3`, Ann 0-2 "یہ کام آسان ہے۔" and Ann 2-4 "یہ کام ضروری ہے۔". That's Urdu for "This work is easy." and "This work is necessary.", with Urdu's full stop.
- Right answer: both sentences and no revision, as the same cues give with ".". Rule 8 of NOTES.md says that the end of a sentence is never withdrawn.
- The program writes only the second sentence, and lists "آسان ہے۔" as revised.
- It happens in English too. Ann 0-2 "She said, ‘I think we can ship.’" and Ann 2-4 "We can wait." give "She said, ‘I think We can wait.". So do straight single quotes, and "(I think we can ship.)" loses "ship.)" as well. With double quotes, both sentences are kept.

**3. A whole phrase is written twice if it gains a Chinese semicolon or colon.** Ann 0-2 "我们先做测试" and Ann 2-4 "我们先做测试；然后发布".
- Right answer: the phrase once, as with "，", or with "we test first" and "we test first; then ship". NOTES.md says that a match ignores sentence punctuation after a word.
- The program writes "我们先做测试 我们先做测试；然后发布". With `-revised 3` it's written once, but a false revision is listed: "试" became "试；然后发布".
- The same doubling comes from "：" ("他说" and "他说：明天发布"), Urdu's "۔" ("یہ ٹھیک ہے" and "یہ ٹھیک ہے۔ اگلا"), Arabic's "؛" and Japanese "．".

### For the owner to decide
README.md or NOTES.md names each of these. I tried them, and they could hurt a user.

Words lost or changed, with no warning:
- "tell us" and then "US sales rose" gives "tell us sales rose". Ann's "Yes.", and then a cue with Bob's "Sure?" and Ann's "Yes.", loses her second answer.
- By default, punctuation that came late is lost, so "can we ship" and then "can we ship? Not yet" gives "can we ship Not yet".
- Unescaped `if u<v and w>x stop` gives "x stop" to a speaker named "and w". So too `mail <v.patel@example.com> today` loses the address, and "today" becomes unnamed. A link's `&copy=2` becomes `©=2`.
- If a cue has a line of spaces before its last line, and no empty line after it, that last line is lost. So is a first cue that stands right under WEBVTT with the times `00:00.00 -> 00:02.000`. Neither file is refused.

Words withdrawn, but listed:
- With `-revised 3`, "we can ship" and then "we can wait" leaves only the second.

Words shown twice:
- A Thai cue that grows without spaces is written in full each time, on lines over the limit.
- Ann 0-2 "we should", Bob 1-1.5 "mm" and Ann 2.2-4 "we should ship" shows "we should" twice, since the gap is over 100 ms. So does a source that moves Ann's line below Bob's, which is taken for scrolling.
- Names in the text, as in "Ann: we should" and then "Ann: should ship", hide the overlap. So does a voice tag whose name looks the same but has a direction mark, or another encoding of "José". That also makes two speakers of one.

Times:
- Bob's "Stop, that number is wrong." at 2-4, during Ann's full 0-30 cue, is shown at 25.7 for one second.
- Ann 0-0.2 "We ship on Friday.", which the next cue keeps on screen until 6 above Bob's "Good.", is shown for only 0.2 s. It's listed as too fast.
- An 81-character name gets a cue to itself, and its fast passage has no text.
- One time with a short fraction, such as `0:0:0.0`, gets the whole file refused.

## 2027-01-08, at 5a3a07d
I read all of the library, and tried the release build where the last review hadn't:
- text that mixes scripts, cues that grow a character at a time, Turkish case and French spacing
- 1,500 meetings with known words, each tried again with CR LF and CR line ends, 100 hours later, with every cue twice, cut into six-second segments, and fed back into the program
- a file laid out like YouTube's, and files with a cue for each row of the screen
- a Go module that imports the package: 180,000 good and failing calls, 9,000 threads that exit, 200 large calls at once, profiling, and the largest value of each option. Nothing leaked or crashed.
- an eight-hour meeting at very small and very large line limits (under 3 s), an hour of cues that each repeat the whole meeting (14 s for 8 million words), and long runs of brackets, escapes and accents (under 1 s)

Only the first of those found bugs. The last review's three are still open, and these are others. Below, each pair of texts is two of Ann's cues, at 0-2 and 2-4, and options are the defaults unless given.

### Bugs, worst first
**1. In Chinese or Japanese, punctuation between two Latin words or numbers is missed.** That can withdraw a finished sentence, or write a phrase twice.

With `-revised 3`, "这个方案用Python。OK" and then "这个方案用Java也行". That's "This plan uses Python. OK" and "This plan could use Java too".
- Right answer: both sentences and no revision, as with "好" in place of "OK". Rule 8 of NOTES.md says that the end of a sentence is never withdrawn.
- The program writes only the second sentence, and lists "Python。OK" as revised.

With the defaults, "我们用Java" and then "我们用Java、Python和Go".
- Right answer: the phrase once, as when "然后" follows the "、". NOTES.md says that a match ignores sentence punctuation after a word. Unlike the marks in the last review's third bug, "、", "，" and "。" are ignored elsewhere.
- The program writes "我们用Java 我们用Java、Python和Go". With `-revised 3` it's written once, but a false revision is listed.
- The same comes from "我觉得OK" and "我觉得OK，3点开会", from "今年是2026" and "今年是2026。2027年再说", and from "まずはAPI" and "まずはAPI、UIは後で".
- A list such as "Java、Python、JavaScript、TypeScript、Kotlin、Swift、Rust、Ruby" is also never wrapped, so its line is over the limit.

**2. A Japanese phrase is written again whenever the next cue goes on with "ー" or "々".** "新しいサーバ" and then "新しいサーバーを使います".
- Right answer: "新しいサーバーを使います". NOTES.md says that each Japanese character counts as a word, and the second cue only adds characters.
- The program writes "新しいサーバ 新しいサーバーを使います". "多くの人" and then "多くの人々が来た" is doubled too.
- Cues that show "新しいサーバーのデータをメールで送ります" growing a character at a time give "新しいサ 新しいサーバ 新しいサーバーのデ 新しいサーバーのデータをメ 新しいサーバーのデータをメールで送ります". With `-revised 3` the text is right, but four false revisions are listed. A sentence with no "ー" comes back exactly.

**3. A French phrase is written twice if it gains a question mark or a colon, with the space that French puts before those.** "on peut livrer demain" and then `On peut livrer&nbsp;? Demain matin`.
- Right answer: the phrase once, as with "livrer?". NOTES.md says that a match ignores sentence punctuation after a word, and quotes around it.
- The program writes "on peut livrer demain On peut livrer ? Demain matin". A plain or a narrow space does the same, and so do "il a dit bonjour" and "il a dit : « bonjour » à tous".
- `-revised 3` lists a false revision, "demain" became "? Demain matin". It still doubles "on peut livrer ?" and "On peut livrer. Ensuite".

**4. A Turkish phrase is written twice if an "i" or an "ı" in it becomes a capital.** "iyi günler" and then "İyi günler herkese".
- Right answer: the phrase once, as with "şimdi başlayalım" and "Şimdi başlayalım mı". NOTES.md says that a match ignores case, and neither it nor README.md makes an exception.
- The program writes "iyi günler İyi günler herkese", with `-revised 3` too. So it does with "ışık yok" and "Işık yok burada".

### For the owner to decide
The rules allow each of these, but they could hurt a user.
- **Losing late punctuation can reverse a Chinese sentence,** since no space is left in its place. "不" and then "不，要发布。" ("No, we must release.") gives "不要发布。" ("Don't release."). "答案是二" and then "答案是二，十个人同意" turns "two, ten people" into "twenty people". There's no warning. With `-revised 3`, both are right.
- **A source with a cue for each row of the screen is doubled,** since only a speaker's latest cue is matched. Ann's "we will ship" and "on", both at 0-1, and then "we will ship" and "on Friday", both at 1-2, give "we will ship on we will ship on Friday". Three rows that scroll are doubled too.
- **A no-break space becomes a plain one, and cues break at it.** `250&nbsp;000&nbsp;euros` can end one cue with "250" and begin the next with "000 euros". A French "?" can get a line to itself.
- **An interruption's label can appear along with someone else's unlabelled words.** With `-names`, take a 0-10 cue of Ann's that fills two written cues, and Bob's "No, that's wrong." at 2-4. Her second cue has no label, and starts in the same millisecond as "Bob: No, that's wrong.", so a reader could take it for his. I saw that in the file, and didn't try a player.
- A leading ellipsis hides the overlap, so "we can ship..." and then "...can ship now" is written in full. So does a dash with no spaces, as in "we can ship" and then "we can ship—unless".
- A service that runs `go mod vendor` no longer builds, since lib/captions.h isn't copied. README.md doesn't mention vendoring.
