# Notes

## Rules that must always hold
1. A word is dropped only when it repeats the end of the same speaker's adjoining cue, once any withdrawn words are taken off that end.
2. Each word of each cue is written, or dropped as a repeat, or listed as withdrawn under its own speaker, and only one of these. Written words keep their order.
3. Nobody is given someone else's words.
4. Every written cue ends after it starts, and nobody has two on screen at once.
5. Written cues keep to the line limits, unless one word is longer than a line.
6. Every cue that's too fast to read is listed, and no other is.
7. A written cue starts at most two seconds after its first word, and every word before that one, has left the source's screen. The only excess is the millisecond that each cue needs in order to have a length.
8. Only the last words of a speaker's adjoining cue are withdrawn, at most `MaxRevisedWords` at a time, and never the end of a sentence, in any script.
9. With `MaxRevisedWords` at 0, no word is withdrawn or respelled.
10. Every label names the person whose words follow it.
11. The same spoken words are written, in the same order and under the same speakers, with `ShowNames` on or off.
12. With `ShowNames` off, there are no labels, and they have no say in any answer.
13. Words in brackets that aren't a tag are kept, under the person who said them.
14. A Chinese or Japanese sentence whose cues grow a character at a time is written once, with no revision, if it has no punctuation but "。", "，", "、", "？" and "！". Any Latin word or number in it has to arrive whole, because of rules 1 and 9.

## Other rules
Reading
- Cues are taken in order of their start times, and ties in the file's order.
- A cue with no words is passed over, as if it weren't in the file, except that it's counted if it runs backward.
- A line of spaces doesn't end a cue. But if one comes after a cue's words, with just one more line before the next cue's times, that line is the next cue's name.
- Only a voice tag names a speaker, so "Ann: hello" in a cue's text is speech. Names have to match exactly, apart from whitespace. Text outside a voice tag belongs to one unnamed speaker, and never to whoever spoke in the cue before.
- Styles, regions, notes, cue names and settings, formatting tags and timestamps inside a cue aren't carried over.
- Angle brackets are a tag only if the whole name, up to a class or a space, is a known one. Others, as in `<inaudible>`, `<b站>` or `x < 5`, are kept as words. So is one that another tag follows before it's closed, as in `a<b so <v Bob>`. So is a formatting tag that holds words, as in `a<b and c>d`, unless they're a language or begin like `color=red`. But `<v and w>` is a voice tag.
- Escapes are read as in HTML, so an unescaped `&copy=2` in a link becomes `©=2`. A ruby reading is kept as words after its text.
- A time may have unpadded fields or a decimal comma. It needs three decimal digits, and hours that fit in 32 bits.
- Outside a note, a line that begins with a time, dashes of any kind, `>` and a second time is meant as a cue's times. Unless its arrow is `-->`, the file is refused for bad times at that line. Spaces may stand anywhere between the times, and anything may follow them. `10:00 -> 11:00 works` is speech, since those aren't a cue's times. A note is a block that begins with NOTE, so the header is never one.
- Any Unicode whitespace divides words. Each Chinese or Japanese character counts as a word, with any voicing mark. So does each Japanese mark of length or repetition, such as "ー", "々" or "〃", and a "〜" after any of those, so a line may begin with one. Other scripts without spaces, such as Thai, are only divided at whitespace.
- "。", "，", "、", "？" and "！" end a word in any script, and stay with it, along with any closing marks or sentence punctuation that follow. A sign such as "#" begins the next word, and so does the dot of ".5" or ".NET". "3．5" and "10：30" are one word each.
- A word ends a sentence if it ends in "…", or in any script's full stop, question mark or exclamation mark, whatever quotes or closing brackets follow. Those are the marks that Unicode calls Sentence_Terminal, and a few of Greek, Armenian, Hebrew, Tibetan, Coptic and Medefaidrin. ";" counts after a Greek word, where it's the question mark.
- Direction marks such as `&lrm;`, and spaces of no width, are written out with their word, but aren't compared or counted. One that touches no word is left out.
- Other damaged files are read, and not refused. If two files are joined with no empty line, the second "WEBVTT" is a word. Unescaped speech such as `u<v and w>x` names a speaker. If only a line of spaces stands between an empty cue and the next cue's name, that name is the empty cue's speech.

Overlap
- A cue adjoins its speaker's latest cue if that ended at most `MaxGap` before. If somebody else's cue came in between, the gap may be at most 100 ms, or `MaxGap` if that's less. So the second answer in "Yes." "Sure?" "Yes." is kept if it starts over 100 ms after the first ends, and so are words that a source restates after a longer interruption.
- The longest match is dropped. With `MaxRevisedWords` at 0, the spelling that came first is kept.
- At 0, if the later cue has sentence punctuation between the repeated words and the new ones, and none is written there, a space stands in its place. It counts like any other space. So "不" and then "不，要" gives "不 要". Punctuation that arrives further back is lost, and leaves no space.
- One word is enough to be overlap, since a cue that grows word by word begins that way. So "very" and then "very good" loses a "very", "tell us" and then "US sales rose" loses "US", and one Chinese character is enough too.
- Words can be overlap even with someone's new words above them, since a source may give each speaker a fixed line. So "Ann: Yes." and then "Bob: Sure? Ann: Yes." loses the second answer.
- A cue that begins with the end of the one before, speakers and all, has scrolled, and the rest of it is new. So "Ann: Yes. Bob: Sure?" and then "Bob: Sure? Ann: Yes." keeps both answers. In any other cue, each speaker is matched separately.
- A match ignores case, how an accent is encoded, whether an apostrophe is curly, double quotes around a word, `¿` or `¡` before it, and sentence punctuation after it. That's a mark that ends a sentence, or one of `,;:，、،`. Other marks count, as in `we're`, `-5`, `.5` and `5%`.
- If the source rewrites a word within the overlap, the cues don't match, and both versions are kept, unless that's found to be a revision.
- A one-word match is kept if the word ended a sentence in a longer cue, and comes back written differently: "Did I say no?" "No, I said yes".

Corrections, with `MaxRevisedWords` from 1 to 10
- A revision is looked for when a speaker's cue adjoins their latest, none of their words in it is overlap, and it hasn't scrolled. Each speaker is taken separately, and cues are always compared as the source wrote them.
- The fewest words are taken off the end of what the earlier cue shows of the speaker, up to `MaxRevisedWords`, so that at least two then match as overlap. Those are withdrawn, and the longest match is dropped. If no number works, nothing is withdrawn.
- A word that ends a sentence, as the earlier cue shows it, is never withdrawn, so no revision reaches back past one.
- A withdrawn word is in no caption, turn or fast passage, even if several cues showed it, and everything is timed as though none had. The words that replace it are new words of the later cue, and can be withdrawn in their turn.
- A repeated word is written as the last cue to show it has it, with that cue's case, punctuation and invisible marks. It keeps its place, its time and whether a space comes before it, unless two words would then be written as one. Lines, cue breaks and reading speed go by what's written.
- Each revision is listed with its speaker, the later cue's start, the withdrawn words as the earlier cue shows them, and the speaker's words after the match as the later cue shows them, which may be none. They're in the order of the later cues, and within one cue in the order that its speakers first appear.
- `DroppedWords` counts every repeat, even of a word that's withdrawn afterward, and doesn't count the withdrawal.
- The command prints each revision on a line of standard error, after the fast passages and before the count of backward cues.

Writing
- Two words that Chinese or Japanese punctuation divided are never written as one. If it isn't written, and they'd run together, they get a space. So "3." and then "3。5" gives "3. 5". With corrections followed, "3，5" and then "3 5" gives "3 5".
- A cue's new words share its time evenly, at no more than a second each, and the last stays up until the cue ends. That time is cut short when their speaker goes on, even after someone else.
- A new cue begins at a new speaker, or at a word that starts over two seconds after the last. A full cue is ended at a sentence if one ends in its second half.
- A word that's longer than a line is kept whole, on a line of its own that's over the limit.
- People who talk at once are on screen at once, but all words keep one order. So an interruption waits until the cue before it has begun, which can take 25 seconds if it interrupts a 30-second cue. If people's cues alternate word by word, each word is a brief cue and a turn of its own.
- If two of a speaker's cues would still overlap, the next waits rather than cut the last to under a second. A cue that has no time at all gets a second. Both give way to rule 7.
- A repeated word leaves the source's screen when the last cue that shows it ends.
- A source cue with no length, or a backward one, leaves the screen at its start.
- To catch up, the cues that are in the way are cut to equal times, within about 3%, and one that needs less keeps its own. A cue may then start before its words' share of the time, but never before the source showed its first word. If no cue would be late, no time changes.
- Reading speed counts the characters and spaces on a cue's lines. One speaker's fast cues are one passage if there's no gap between them.

Labels, with `ShowNames` on
- Each turn's captions begin with one label, however many cues or pauses the turn has. Turns are those of the words that are written, so an interruption that's all repeats doesn't begin one.
- A label is the name as the voice tag has it, with all of its invisible marks, and then a colon. It's escaped like other text, and stands inside the voice tag.
- A turn with no name is labelled "(unnamed):", with no voice tag. If it's the meeting's first turn, it has no label.
- A space or a line break follows a label, even in Chinese or Japanese.
- A label counts toward the line limits and the reading speed. It's divided into words as speech is, with the colon on the last, and wraps between them.
- A cue only ends inside a label, or right after it, if the next word doesn't fit. A full stop in a name, as in "Dr. Lee", doesn't end a sentence.
- A label takes none of its words' share of the time. A cue that's all label has no time of its own, so it gets a second, and the words wait for it. For rule 7, its first word is the turn's first.
- Labels can move the breaks between cues, and so the times of cues, turns and fast passages.
- A label isn't in the text of a turn, a fast passage or a revision, and has no say in which words are dropped or withdrawn. A fast passage that's all label has no text.
