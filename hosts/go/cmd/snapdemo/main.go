// Snapdemo reads a track, its cuts and the house rules as JSON on standard input, and prints what
// becomes of each subtitle. It exits with 1 if a run can't meet the rules, and 2 for bad input.
package main

import (
	"bufio"
	"encoding/json"
	"errors"
	"fmt"
	"io"
	"os"
	"slices"

	"cutsnap"
)

type job struct {
	Starts, Ends, Chars, Cuts numbers
	Rules                     cutsnap.Rules
}

// numbers refuses a null among its items, which a plain slice would take as 0.
type numbers []uint32

func (n *numbers) UnmarshalJSON(data []byte) error {
	var items []*uint32
	if err := json.Unmarshal(data, &items); err != nil {
		return err
	}
	*n = make(numbers, len(items))
	for i, item := range items {
		if item == nil {
			return errors.New("a list has a null in it")
		}
		(*n)[i] = *item
	}
	return nil
}

func main() { os.Exit(run(os.Stdin, os.Stdout, os.Stderr)) }

func run(input io.Reader, output, problems io.Writer) int {
	unmet, err := report(input, output)
	if err != nil {
		fmt.Fprintln(problems, "snapdemo:", err)
		return 2
	}
	if len(unmet) > 0 {
		return 1
	}
	return 0
}

func readJob(input io.Reader) (j job, err error) {
	// A misspelled rule would otherwise be taken as 0.
	decoder := json.NewDecoder(input)
	decoder.DisallowUnknownFields()
	if err := decoder.Decode(&j); err != nil {
		return j, err
	}
	if _, err := decoder.Token(); err != io.EOF {
		return j, errors.New("there's more after its end")
	}
	return j, nil
}

func report(input io.Reader, output io.Writer) ([]cutsnap.Run, error) {
	j, err := readJob(input)
	if err != nil {
		return nil, fmt.Errorf("reading the job: %w", err)
	}

	oldStarts, oldEnds := slices.Clone(j.Starts), slices.Clone(j.Ends)
	track := cutsnap.Track{Starts: j.Starts, Ends: j.Ends, Chars: j.Chars}
	unmet, err := cutsnap.Snap(track, j.Cuts, j.Rules)
	if err != nil {
		return nil, err
	}

	out := bufio.NewWriter(output)
	for i, start := range j.Starts {
		fmt.Fprintf(out, "%d: %d-%d", i, oldStarts[i], oldEnds[i])
		if start != oldStarts[i] || j.Ends[i] != oldEnds[i] {
			fmt.Fprintf(out, " -> %d-%d", start, j.Ends[i])
		}
		fmt.Fprintln(out)
	}
	for _, r := range unmet {
		fmt.Fprintf(out, "can't meet the rules: %d to %d, stuck at %d\n", r.First, r.End-1, r.StuckAt)
	}
	return unmet, out.Flush()
}
