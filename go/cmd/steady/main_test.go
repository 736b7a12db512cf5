package main

import (
	"os"
	"path/filepath"
	"strings"
	"testing"
)

const example = "../../../examples/meeting.vtt"

const steadyExample = `WEBVTT

1
00:00:01.000 --> 00:00:04.000
<v Ann Lee>Shall we ask R&amp;D to ship on Friday?</v>

2
00:00:04.000 --> 00:00:05.000
<v Bob>On Friday? No, no, that's too soon.</v>
`

// tempFile writes a file that lasts until the test ends, and returns its path.
func tempFile(t *testing.T, contents string) string {
	t.Helper()
	path := filepath.Join(t.TempDir(), "meeting.vtt")
	if err := os.WriteFile(path, []byte(contents), 0o600); err != nil {
		t.Fatal(err)
	}
	return path
}

func TestCommand(t *testing.T) {
	const ann = "[0:00:01] Ann Lee: Shall we ask R&D to ship on Friday?\n"
	const bob = "[0:00:04] Bob: On Friday? No, no, that's too soon.\n"

	for _, want := range []struct {
		args           string
		code           int
		stdout, stderr string
	}{
		{example, 0, steadyExample, "too fast (35.0 characters a second): " + bob},
		{"-turns -speed 35 " + example, 0, ann + bob, ""},
		{"main.go", 1, "", "steady: line 1: the file doesn't begin with WEBVTT\n"},
		{"missing.vtt", 1, "", "steady: open missing.vtt: no such file or directory\n"},
		{"-lines 0 " + example, 2, "", "steady: bad options: the number of lines must be at least 1\n"},
		{"-revised 11 " + example, 2, "", "steady: bad options: the number of revised words must be from 0 to 10\n"},
	} {
		var stdout, stderr strings.Builder
		code := run(strings.Fields(want.args), &stdout, &stderr)
		if code != want.code || stdout.String() != want.stdout || stderr.String() != want.stderr {
			t.Errorf("steady %s gave %d, %q and %q", want.args, code, &stdout, &stderr)
		}
	}
}

func TestLimitFlagsApply(t *testing.T) {
	const file = "WEBVTT\n\n00:00.000 --> 00:01.000\na b\n\n00:01.700 --> 00:03.000\nb c d e\n"
	path := tempFile(t, file)

	for gap, lines := range map[string]string{"699ms": "a b\nb c\nd e\n", "700ms": "a b\nc d\ne\n"} {
		var output strings.Builder
		code := run([]string{"-width", "3", "-lines", "4", "-gap", gap, path}, &output, &output)
		if code != 0 || output.String() != "WEBVTT\n\n1\n00:00:00.000 --> 00:00:03.000\n"+lines {
			t.Errorf("a gap of %s gave %d and %q", gap, code, &output)
		}
	}
}

func TestRevisionsFollowTheFastPassages(t *testing.T) {
	const file = "WEBVTT\n\n00:00.000 --> 00:02.000\n<v Ann>we should shift\n" +
		"\n00:02.000 --> 00:04.000\n<v Ann>we should ship on Friday\n" +
		"\n01:04.000 --> 01:04.100\nno way um\n" +
		"\n01:04.100 --> 01:04.200\nNo way!\n"
	path := tempFile(t, file)

	const wantTurns = "[0:00:00] Ann: we should ship on Friday\n[0:01:04] (unnamed): No way!\n"
	const wantLists = `too fast (35.0 characters a second): [0:01:04] (unnamed): No way!
revised: [0:00:02] Ann: "shift" became "ship on Friday"
revised: [0:01:04] (unnamed): "um" became ""
`
	var stdout, stderr strings.Builder
	code := run([]string{"-turns", "-revised", "3", path}, &stdout, &stderr)
	if code != 0 || stdout.String() != wantTurns || stderr.String() != wantLists {
		t.Errorf("got %d, %q and %q", code, &stdout, &stderr)
	}
}

func TestBackwardCuesFollowTheRevisions(t *testing.T) {
	const file = "WEBVTT\n\n00:00.000 --> 00:02.000\n<v Ann>we should shift\n" +
		"\n00:02.000 --> 00:04.000\n<v Ann>we should ship\n" +
		"\n01:01:05.000 --> 01:01:04.000\nYes.\n"
	path := tempFile(t, file)

	const wantTurns = "[0:00:00] Ann: we should ship\n[1:01:05] (unnamed): Yes.\n"
	const wantLists = `revised: [0:00:02] Ann: "shift" became "ship"
cues that ended before they started, and were retimed: 1
`
	var stdout, stderr strings.Builder
	code := run([]string{"-turns", "-revised", "3", path}, &stdout, &stderr)
	if code != 0 || stdout.String() != wantTurns || stderr.String() != wantLists {
		t.Errorf("got %d, %q and %q", code, &stdout, &stderr)
	}
}

func TestNamesAreInTheCaptionsAndNotTheTranscript(t *testing.T) {
	const file = "WEBVTT\n\n00:00.000 --> 00:02.000\n<v Ann Lee>Shall we ship?\n" +
		"\n00:02.000 --> 00:04.000\n<v Bob>Not yet.\n"
	path := tempFile(t, file)

	const cues = "WEBVTT\n\n1\n00:00:00.000 --> 00:00:02.000\n<v Ann Lee>Ann Lee: Shall we ship?</v>\n" +
		"\n2\n00:00:02.000 --> 00:00:04.000\n<v Bob>Bob: Not yet.</v>\n"
	const turns = "[0:00:00] Ann Lee: Shall we ship?\n[0:00:02] Bob: Not yet.\n"
	for args, want := range map[string]string{"-names": cues, "-names -turns": turns, "-turns": turns} {
		var output strings.Builder
		if code := run(append(strings.Fields(args), path), &output, &output); code != 0 || output.String() != want {
			t.Errorf("steady %s gave %d and %q", args, code, &output)
		}
	}
}

func TestUsage(t *testing.T) {
	var output strings.Builder
	if code := run(nil, &output, &output); code != 2 || !strings.HasPrefix(output.String(), "Usage") {
		t.Errorf("got %d and %q", code, &output)
	}
}
