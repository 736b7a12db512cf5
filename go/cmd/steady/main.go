// Steady prints a rolling WebVTT file as steady captions, and lists its fast passages and revisions.
package main

import (
	"errors"
	"flag"
	"fmt"
	"io"
	"os"
	"strings"

	"captions"
)

func main() {
	os.Exit(run(os.Args[1:], os.Stdout, os.Stderr))
}

// run returns the exit code, which is 1 for a bad file and 2 for a bad command line.
func run(args []string, stdout, stderr io.Writer) int {
	options := captions.DefaultOptions()
	flags := flag.NewFlagSet("steady [options] FILE", flag.ContinueOnError)
	flags.SetOutput(stderr)
	flags.IntVar(&options.MaxLineLength, "width", options.MaxLineLength, "characters in a line")
	flags.IntVar(&options.MaxLines, "lines", options.MaxLines, "lines in a cue")
	flags.IntVar(&options.MaxCharsPerSecond, "speed", options.MaxCharsPerSecond, "characters read in a second")
	flags.DurationVar(&options.MaxGap, "gap", options.MaxGap, "longest gap between cues that adjoin")
	flags.IntVar(&options.MaxRevisedWords, "revised", options.MaxRevisedWords, "words that one revision may withdraw, from 0 to 10")
	flags.BoolVar(&options.ShowNames, "names", options.ShowNames, "begin each turn's captions with its speaker's name")
	wantsTurns := flags.Bool("turns", false, "print a transcript in place of the captions")
	if flags.Parse(args) != nil {
		return 2
	}
	if flags.NArg() != 1 {
		flags.Usage()
		return 2
	}

	if err := cleanFile(flags.Arg(0), options, *wantsTurns, stdout, stderr); err != nil {
		fmt.Fprintln(stderr, "steady:", err)
		if errors.Is(err, captions.ErrBadOptions) {
			return 2
		}
		return 1
	}
	return 0
}

func cleanFile(path string, options captions.Options, wantsTurns bool, stdout, stderr io.Writer) error {
	file, err := os.ReadFile(path)
	if err != nil {
		return err
	}
	result, err := captions.Clean(file, options)
	if err != nil {
		return err
	}

	output := result.VTT
	if wantsTurns {
		output = transcript(result.Turns)
	}
	if _, err := io.WriteString(stdout, output); err != nil {
		return err
	}

	for _, passage := range result.FastPassages {
		fmt.Fprintf(stderr, "too fast (%.1f characters a second): %s",
			passage.CharsPerSecond, line(passage.StartMs, passage.Speaker, passage.Text))
	}
	for _, revision := range result.Revisions {
		change := fmt.Sprintf(`"%s" became "%s"`, revision.Withdrawn, revision.Replacement)
		fmt.Fprint(stderr, "revised: ", line(revision.StartMs, revision.Speaker, change))
	}
	if result.BackwardCues > 0 {
		fmt.Fprintln(stderr, "cues that ended before they started, and were retimed:", result.BackwardCues)
	}
	return nil
}

func transcript(turns []captions.Turn) string {
	var text strings.Builder
	for _, turn := range turns {
		text.WriteString(line(turn.StartMs, turn.Speaker, turn.Text))
	}
	return text.String()
}

func line(startMs int64, speaker, text string) string {
	if speaker == "" {
		speaker = "(unnamed)"
	}
	seconds := startMs / 1000
	return fmt.Sprintf("[%d:%02d:%02d] %s: %s\n", seconds/3600, seconds/60%60, seconds%60, speaker, text)
}
