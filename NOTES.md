# Notes

## Rules that must always hold
1. A word is dropped only when it repeats the end of the same speaker's adjoining cue.
2. Every other word appears once, in order.
3. Nobody is given someone else's words.
4. No written cue ends before it starts.
5. Written cues keep to the line limits.
6. Every cue that's too fast to read is listed, and no other is.
