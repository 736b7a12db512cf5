package main

import (
	"strings"
	"testing"
)

const example = "../../../examples/meeting.vtt"

const steadyExample = `WEBVTT

1
00:00:01.000 --> 00:00:04.000
<v Ann Lee>Shall we ask R&amp;D to ship on Friday?</v>

2
00:00:04.000 --> 00:00:05.000
<v Bob>On Friday? No, no, that's too soon.</v>
`

func TestCommand(t *testing.T) {
	const ann = "[0:00:01] Ann Lee: Shall we ask R&D to ship on Friday?\n"
	const bob = "[0:00:04] Bob: On Friday? No, no, that's too soon.\n"

	for _, want := range []struct {
		args           string
		code           int
		stdout, stderr string
	}{
		{example, 0, steadyExample, "too fast (35.0 characters a second): " + bob},
		{"-turns -speed 35 " + example, 0, ann + bob, ""},
		{"main.go", 1, "", "steady: line 1: the file doesn't begin with WEBVTT\n"},
		{"missing.vtt", 1, "", "steady: open missing.vtt: no such file or directory\n"},
		{"-lines 0 " + example, 2, "", "steady: bad options: the number of lines must be at least 1\n"},
	} {
		var stdout, stderr strings.Builder
		code := run(strings.Fields(want.args), &stdout, &stderr)
		if code != want.code || stdout.String() != want.stdout || stderr.String() != want.stderr {
			t.Errorf("steady %s gave %d, %q and %q", want.args, code, &stdout, &stderr)
		}
	}
}

func TestUsage(t *testing.T) {
	var output strings.Builder
	if code := run(nil, &output, &output); code != 2 || !strings.HasPrefix(output.String(), "Usage") {
		t.Errorf("got %d and %q", code, &output)
	}
}
