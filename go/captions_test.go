package captions

import (
	"errors"
	"fmt"
	"reflect"
	"strings"
	"sync"
	"testing"
	"time"
)

const meeting = `WEBVTT

00:01.000 --> 00:02.000
<v Zoë>ask R&amp;D

00:02.400 --> 00:04.000
<v Zoë>R&amp;D today

00:04.000 --> 00:04.250
<v Bob>right away
`

func mustClean(t *testing.T, file string, options Options) *Result {
	t.Helper()
	result, err := Clean([]byte(file), options)
	if err != nil {
		t.Fatal(err)
	}
	return result
}

func TestEveryFieldArrives(t *testing.T) {
	got := mustClean(t, meeting+"\n00:09.000 --> 00:08.000\n[door]\n", DefaultOptions())
	want := &Result{
		VTT: "WEBVTT\n" +
			"\n1\n00:00:01.000 --> 00:00:04.000\n<v Zoë>ask R&amp;D today</v>\n" +
			"\n2\n00:00:04.000 --> 00:00:04.250\n<v Bob>right away</v>\n" +
			"\n3\n00:00:09.000 --> 00:00:10.000\n[door]\n",
		Turns: []Turn{
			{"Zoë", 1000, 4000, "ask R&D today"},
			{"Bob", 4000, 4250, "right away"},
			{"", 9000, 10000, "[door]"},
		},
		FastPassages: []Passage{{"Bob", 2, 2, 4000, 4250, 40, "right away"}},
		DroppedWords: 1,
		BackwardCues: 1,
	}
	if !reflect.DeepEqual(got, want) {
		t.Errorf("got %+v\nwant %+v", got, want)
	}
}

func TestEveryOptionApplies(t *testing.T) {
	options := Options{MaxLineLength: 7, MaxLines: 1, MaxCharsPerSecond: 40, MaxGap: 399 * time.Millisecond}
	got := mustClean(t, meeting, options)
	if !strings.Contains(got.VTT, "<v Zoë>ask R&amp;D</v>") || got.DroppedWords != 0 || got.FastPassages != nil {
		t.Errorf("got %+v", got)
	}
}

func TestRevisionsArrive(t *testing.T) {
	const file = "WEBVTT\n\n00:00.000 --> 00:01.000\n<v Zoë>ask R&amp;D two day\n" +
		"\n00:01.000 --> 00:02.000\n<v Zoë>ask R&amp;D today um\n" +
		"\n00:02.000 --> 00:03.000\n<v Zoë>R&amp;D today.\n"

	options := DefaultOptions()
	if got := mustClean(t, file, options); got.Revisions != nil || got.DroppedWords != 0 {
		t.Errorf("got %+v by default", got)
	}

	options.MaxRevisedWords = 2
	got := mustClean(t, file, options)
	want := []Revision{{"Zoë", 1000, "two day", "today um"}, {"Zoë", 2000, "um", ""}}
	if !reflect.DeepEqual(got.Revisions, want) || got.Turns[0].Text != "ask R&D today." || got.DroppedWords != 4 {
		t.Errorf("got %+v", got)
	}
}

func TestBadOptionsAreNamed(t *testing.T) {
	for want, spoil := range map[string]func(*Options){
		"line length":     func(o *Options) { o.MaxLineLength = 0 },
		"number of lines": func(o *Options) { o.MaxLines = -1 },
		"reading speed":   func(o *Options) { o.MaxCharsPerSecond = 0 },
		"gap":             func(o *Options) { o.MaxGap = -time.Second },
		"revised words":   func(o *Options) { o.MaxRevisedWords = -1 },
		"from 0 to 10":    func(o *Options) { o.MaxRevisedWords = 11 },
	} {
		options := DefaultOptions()
		spoil(&options)
		_, err := Clean([]byte(meeting), options)
		if !errors.Is(err, ErrBadOptions) || !strings.Contains(err.Error(), want) {
			t.Errorf("got %v, want an error about the %s", err, want)
		}
	}
}

func TestRefusalsNameTheLine(t *testing.T) {
	for file, want := range map[string]ReadError{
		"":               {1, "the file doesn't begin with WEBVTT"},
		"WEBVTT\n\nlost": {3, "this text belongs to no cue"},
		meeting + "\xff": {11, "the text isn't UTF-8"},
	} {
		var got *ReadError
		if _, err := Clean([]byte(file), DefaultOptions()); !errors.As(err, &got) || *got != want {
			t.Errorf("got %v, want %v", err, want)
		}
	}

	if _, err := Clean(nil, DefaultOptions()); !errors.As(err, new(*ReadError)) {
		t.Errorf("got %v for a nil file", err)
	}
}

func TestMemoryLimitEndsOnlyItsOwnCall(t *testing.T) {
	file := meeting + strings.Repeat("word ", 100_000)
	options := DefaultOptions()
	options.MaxMemory = 1 << 20
	if _, err := Clean([]byte(file), options); !errors.Is(err, ErrTooLarge) {
		t.Errorf("got %v", err)
	}
	mustClean(t, file, DefaultOptions())
}

func TestConcurrentCallsKeepToTheirOwnFiles(t *testing.T) {
	var group sync.WaitGroup
	for caller := range 16 {
		group.Add(1)
		go func() {
			defer group.Done()
			name := fmt.Sprint("Caller ", caller)
			file := []byte(strings.ReplaceAll(meeting, "Zoë", name))
			for range 200 {
				got, err := Clean(file, DefaultOptions())
				if err != nil || got.Turns[0] != (Turn{name, 1000, 4000, "ask R&D today"}) {
					t.Errorf("%s got %+v, %v", name, got, err)
					return
				}
			}
		}()
	}
	group.Wait()
}
