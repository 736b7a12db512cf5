# Notes

## Rules that must always hold
1. A word is dropped only when it repeats the end of the same speaker's adjoining cue, once any withdrawn words are taken off that end.
2. Each word of each cue is written, or dropped as a repeat, or listed as withdrawn, and only one of these. Written words keep their order, and nobody is given someone else's words, written or withdrawn.
3. Only the last words of a speaker's adjoining cue are withdrawn, at most `MaxRevisedWords` at a time, and never the end of a sentence, in any script. At 0, no word is withdrawn or respelled.
4. Every written cue ends after it starts, and nobody has two on screen at once.
5. Written cues keep to the line limits, unless one word is longer than a line.
6. Every cue that's too fast to read is listed, and no other is.
7. A written cue starts at most two seconds after its first word, and every word before that one, has left the source's screen. The only excess is the millisecond that each cue needs in order to have a length.
8. Every label names the person whose words follow it.
9. `ShowNames` only adds labels. The same spoken words are written with it on or off, in the same order and under the same speakers. With it off, labels have no say in any answer.
10. Words in brackets that aren't a tag are kept, under the person who said them.
11. A Chinese or Japanese sentence whose cues grow a character at a time is written once, with no revision, if it has no punctuation but "。", "，", "、", "？" and "！". Any Latin word or number in it has to arrive whole, because of rules 1 and 3.

## Other rules
These are the ones that neither SPEC.md nor README.md gives.

### Reading a file
- Cues are taken in order of their start times, and ties in the file's order.
- A line of spaces doesn't end a cue. But if one comes after a cue's words, with just one more line before the next cue's times, that line is the next cue's name. If the cue has no words above the spaces, that line is its speech.
- Styles, regions, notes, cue names and settings, formatting tags and timestamps inside a cue aren't carried over. A ruby reading is kept as words after its text.
- Angle brackets are a tag only if the whole name, up to a class or a space, is a known one. Others, as in `<inaudible>`, `<b站>` or `x < 5`, are kept as words. So is one that another tag follows before it's closed, as in `a<b so <v Bob>`. So is a formatting tag that holds words, as in `a<b and c>d`, unless they're a language or begin like `color=red`.
- A time may have unpadded fields or a decimal comma. It needs three decimal digits, and hours that fit in 32 bits.
- Outside a note, a line that begins with a time, dashes of any kind, `>` and a second time is meant as a cue's times, so its arrow has to be `-->`. Spaces may stand anywhere between the times, and anything may follow them. `10:00 -> 11:00 works` is speech, since those aren't a cue's times. A note is a block that begins with NOTE, so the header is never one.

### Words and sentences
- Any Unicode whitespace divides words. Each Chinese or Japanese character counts as a word, with any voicing mark. So does each Japanese mark of length or repetition, such as "ー", "々" or "〃", and a "〜" after any of those, so a line may begin with one.
- "。", "，", "、", "？" and "！" end a word in any script, and stay with it, along with any closing marks or sentence punctuation that follow. A sign such as "#" begins the next word, and so does the dot of ".5" or ".NET". "3．5" and "10：30" are one word each.
- A word ends a sentence if it ends in "…", or in any script's full stop, question mark or exclamation mark, whatever quotes or closing brackets follow. Those are the marks that Unicode calls Sentence_Terminal, and a few of Greek, Armenian, Hebrew, Tibetan, Coptic and Medefaidrin. ";" counts after a Greek word, where it's the question mark.
- Sentence punctuation is a mark that ends a sentence, or one of `,;:，、،`.
- Direction marks such as `&lrm;`, and spaces of no width, are written out with their word, but aren't compared or counted. One that touches no word is left out.

### Overlap
- The quotes and punctuation that a match ignores are double quotes around a word, `¿` or `¡` before it, and sentence punctuation after it. Other marks count, as in `we're`, `-5`, `.5` and `5%`.
- Each speaker in a cue is matched separately, for overlap and for revisions, and cues are always compared as the source wrote them.

### Corrections
- Whether a word ends a sentence, and so can't be withdrawn, goes by how the earlier of the two cues shows it.
- A word is withdrawn even if several cues showed it. The words that replace it are new words of the later cue, and can be withdrawn in their turn.
- A respelled word has the last cue's case, punctuation and invisible marks. It keeps its place, and whether a space comes before it. Lines, cue breaks and reading speed go by what's written.
- A revision's `Withdrawn` is as the earlier cue shows it. Its `Replacement` is the speaker's words after the match, as the later cue shows them. Revisions are in the order of the later cues, and within one cue in the order that its speakers first appear.
- `DroppedWords` counts a repeat even if its word is withdrawn afterward.
- The command prints its count of backward cues after the revisions.

### Spaces and breaks
- Two words that Chinese or Japanese punctuation divided get a space if it isn't written and they'd be read as one. So "3." and then "3。5" gives "3. 5". With corrections followed, "3，5" and then "3 5" gives "3 5".
- A space that stands in for punctuation counts toward the line limits and the reading speed, like any other.
- A new cue begins at a new speaker, or at a word that starts over two seconds after the last. A full cue is ended at a sentence if one ends in its second half.

### Times
- A cue's new words share its time evenly, at no more than a second each, and the last stays up until the cue ends. That time is cut short when their speaker goes on, even after someone else.
- People who talk at once are on screen at once, but an interruption waits until the cue before it has begun. If people's cues alternate word by word, each word is a brief cue and a turn of its own.
- If two of a speaker's cues would still overlap, the next waits rather than cut the last to under a second. A cue that has no time at all gets a second. Both give way to rule 7.
- For rule 7, a repeated word leaves the source's screen when the last cue that shows it ends. A source cue with no length, or a backward one, leaves at its start.
- To catch up, the cues that are in the way are cut to equal times, within about 3%, and one that needs less keeps its own. A cue may then start before its words' share of the time.
- Reading speed counts the characters and spaces on a cue's lines. One speaker's fast cues are one passage if there's no gap between them.

### Labels
- Turns are those of the words that are written, so an interruption that's all repeats doesn't begin one, and has no label.
- A label has the name as the voice tag has it, with all of its invisible marks. It's escaped like other text, and stands inside the voice tag. "(unnamed):" has no voice tag.
- A label is divided into words as speech is, with the colon on the last, and wraps between them. A space or a line break follows it, even in Chinese or Japanese.
- A cue only ends inside a label, or right after it, if the next word doesn't fit. A full stop in a name, as in "Dr. Lee", doesn't end a sentence.
- For rule 7, the first word of a cue that's all label is its turn's first.
