package captions

import (
	"fmt"
	"slices"
	"strings"
	"testing"
)

func stamp(ms int) string {
	return fmt.Sprintf("%02d:%02d:%02d.%03d", ms/3_600_000, ms/60_000%60, ms/1000%60, ms%1000)
}

func speakerName(number int) string { return fmt.Sprint("Speaker ", number) }

func voiced(speaker, text string) string { return "<v " + speaker + ">" + text }

// cueList builds a WebVTT file, a cue at a time.
type cueList struct{ text strings.Builder }

func (c *cueList) add(startMs, endMs int, text string) {
	fmt.Fprintf(&c.text, "\n%s --> %s\n%s\n", stamp(startMs), stamp(endMs), text)
}

func (c *cueList) file() string { return "WEBVTT\n" + c.text.String() }

// Each of the day's 72,000 words has a cue of its own, which repeats up to 14 more.
func TestEightHourMeeting(t *testing.T) {
	const turnCount, turnWords, wordMs = 1200, 60, 400

	var cues cueList
	var want []Turn
	for turn := range turnCount {
		speaker, start := speakerName(turn%5), turn*turnWords*wordMs
		var words []string
		for i := range turnWords {
			words = append(words, fmt.Sprint("word", i))
			text := strings.Join(words[max(0, i-14):], " ")
			cues.add(start+i*wordMs, start+(i+1)*wordMs, voiced(speaker, text))
		}
		want = append(want, Turn{speaker, int64(start), int64(start + turnWords*wordMs), strings.Join(words, " ")})
	}

	got := mustClean(t, cues.file(), DefaultOptions())
	if len(got.Turns) != len(want) || len(got.FastPassages) != 0 {
		t.Fatalf("got %d turns and %d fast passages", len(got.Turns), len(got.FastPassages))
	}
	for i := range want {
		if got.Turns[i] != want[i] {
			t.Fatalf("got %+v\nwant %+v", got.Turns[i], want[i])
		}
	}
}

// Every other cue mishears its last word, and the next one corrects it.
func TestEightHoursOfRevisions(t *testing.T) {
	const turnCount, turnWords, wordMs = 1200, 60, 400

	var cues cueList
	var turns []Turn
	var revisions []Revision
	for turn := range turnCount {
		speaker, start := speakerName(turn%5), turn*turnWords*wordMs
		words := []string{"well", "so"}
		for i := range turnWords {
			words = append(words, fmt.Sprint("word", i))
			text := strings.Join(words[max(0, len(words)-15):], " ")
			if i%2 == 0 {
				text += "x"
			} else {
				revisions = append(revisions, Revision{speaker, int64(start + i*wordMs),
					fmt.Sprintf("word%dx", i-1), strings.Join(words[len(words)-2:], " ")})
			}
			cues.add(start+i*wordMs, start+(i+1)*wordMs, voiced(speaker, text))
		}
		turns = append(turns, Turn{speaker, int64(start), int64(start + turnWords*wordMs), strings.Join(words, " ")})
	}

	options := DefaultOptions()
	options.MaxRevisedWords = 10
	got := mustClean(t, cues.file(), options)
	if !slices.Equal(got.Turns, turns) || !slices.Equal(got.Revisions, revisions) {
		t.Errorf("the %d turns or the %d revisions are wrong", len(got.Turns), len(got.Revisions))
	}
}

const crosstalkWords, crosstalkWordMs = 115_200, 250

// crosstalk returns eight hours in which two people take turns, with one word in each cue of no length.
func crosstalk() string {
	var cues cueList
	for i := range crosstalkWords {
		start := i * crosstalkWordMs
		cues.add(start, start, voiced(speakerName(i%2), fmt.Sprint("word", i)))
	}
	return cues.file()
}

// The cues would fall hours behind at a second each.
func TestEightHoursOfCrosstalk(t *testing.T) {
	got := mustClean(t, crosstalk(), DefaultOptions())
	if len(got.Turns) != crosstalkWords {
		t.Fatalf("got %d turns", len(got.Turns))
	}
	for i, turn := range got.Turns {
		if delay := turn.StartMs - int64(i*crosstalkWordMs); delay < 0 || delay > 2000 || turn.EndMs-turn.StartMs < 480 {
			t.Fatalf("got %+v", turn)
		}
	}
}

// Every word is a turn, and its label takes two cues of its own.
func TestEightHoursOfLabels(t *testing.T) {
	options := DefaultOptions()
	options.ShowNames, options.MaxLineLength, options.MaxLines = true, 7, 1
	got := mustClean(t, crosstalk(), options)
	if cues := strings.Count(got.VTT, "-->"); len(got.Turns) != crosstalkWords || cues != 3*crosstalkWords {
		t.Fatalf("got %d turns and %d cues", len(got.Turns), cues)
	}
	for i, turn := range got.Turns {
		if delay := turn.StartMs - int64(i*crosstalkWordMs); delay < 0 || delay > 2000 || turn.Text != fmt.Sprint("word", i) {
			t.Fatalf("got %+v", turn)
		}
	}
}

// Each character has a cue of its own, so every mark comes too late for the word before it.
func TestEightHoursOfJapanese(t *testing.T) {
	const turnCount, characterMs = 4000, 300
	const sentence = "はい、人々はサーバーのデータをメールで送ります。"
	characters := []rune(sentence)

	var cues cueList
	for turn := range turnCount {
		for i := range characters {
			start := (turn*len(characters) + i) * characterMs
			cues.add(start, start+characterMs, voiced(speakerName(turn%5), string(characters[:i+1])))
		}
	}

	for revised, want := range map[int]string{0: "はい 人々はサーバーのデータをメールで送ります", 3: sentence} {
		options := DefaultOptions()
		options.MaxRevisedWords = revised
		got := mustClean(t, cues.file(), options)
		if len(got.Turns) != turnCount || len(got.Revisions) != 0 {
			t.Fatalf("got %d turns and %d revisions", len(got.Turns), len(got.Revisions))
		}
		for _, turn := range got.Turns {
			if turn.Text != want {
				t.Fatalf("got %q, want %q", turn.Text, want)
			}
		}
	}
}

func twoCues(first, second string) string {
	return "WEBVTT\n\n00:00.000 --> 00:01.000\n" + first + "\n\n00:01.000 --> 00:02.000\n" + second
}

// Each of these would take minutes if some step were quadratic.
func TestHugeCues(t *testing.T) {
	const n = 200_000

	var crowd strings.Builder
	for i := range n {
		fmt.Fprintf(&crowd, "<v %d>hi", i)
	}
	stuck := strings.Repeat("no ", n)

	for name, test := range map[string]struct {
		first, second string
		dropped       int
	}{
		"stuck":      {stuck + stuck, stuck + "yes " + stuck, n},
		"crowd":      {crowd.String(), crowd.String(), n},
		"brackets":   {strings.Repeat("<1", n) + ">", "end", 0},
		"unclosed":   {strings.Repeat("<b ", n) + "<x>", "end", 0},
		"ampersands": {strings.Repeat("&a", n), "end", 0},
		"lines":      {strings.Repeat("a\n", n), "a", 1},
		"not tags":   {strings.Repeat("<vé<v", n) + "<x>", "end", 0},
		"list":       {strings.Repeat("Go、", n), strings.Repeat("Go、", n) + "C", n},
		"closers":    {"好" + strings.Repeat("。.\u200e）", n) + "好", "好", 1},
	} {
		t.Run(name, func(t *testing.T) {
			file := twoCues(test.first, test.second)
			if got := mustClean(t, file, DefaultOptions()); got.DroppedWords != test.dropped {
				t.Errorf("dropped %d words, want %d", got.DroppedWords, test.dropped)
			}
		})
	}
}

// So would these, if finding, applying or listing revisions were.
func TestHugeRevisions(t *testing.T) {
	const n = 100_000

	var crowd strings.Builder
	for i := range n {
		fmt.Fprintf(&crowd, "<v %d>we can ship", i)
	}
	stuck := strings.Repeat("no ", n)

	options := DefaultOptions()
	options.MaxRevisedWords = 10
	for name, test := range map[string]struct {
		first, second      string
		dropped, revisions int
	}{
		"stuck":   {stuck + stuck + strings.Repeat("um ", 10), stuck + "yes " + stuck, n, 1},
		"too far": {stuck + stuck + strings.Repeat("um ", 11), stuck + "yes " + stuck, 0, 0},
		"crowd":   {crowd.String(), strings.ReplaceAll(crowd.String(), "ship", "wait"), 2 * n, n},
	} {
		t.Run(name, func(t *testing.T) {
			file := twoCues(test.first, test.second)
			if got := mustClean(t, file, options); got.DroppedWords != test.dropped || len(got.Revisions) != test.revisions {
				t.Errorf("dropped %d words, with %d revisions", got.DroppedWords, len(got.Revisions))
			}
		})
	}
}
