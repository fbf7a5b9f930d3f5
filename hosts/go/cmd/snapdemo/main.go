// Snapdemo reads a track, its cuts and the house rules as JSON on standard input, and prints what
// becomes of each subtitle. It exits with 1 if a run can't meet the rules, and 2 for bad input.
package main

import (
	"bufio"
	"bytes"
	"encoding/json"
	"errors"
	"fmt"
	"io"
	"os"
	"reflect"
	"slices"
	"strings"

	"cutsnap"
)

type job struct {
	Starts, Ends, Chars, Cuts numbers
	Rules                     cutsnap.Rules
}

// numbers refuses a null among its items, which a plain slice would take as 0.
type numbers []uint32

func (n *numbers) UnmarshalJSON(data []byte) error {
	var items []*uint32
	if err := json.Unmarshal(data, &items); err != nil {
		return err
	}
	*n = make(numbers, len(items))
	for i, item := range items {
		if item == nil {
			return errors.New("a list has a null in it")
		}
		(*n)[i] = *item
	}
	return nil
}

func main() { os.Exit(run(os.Stdin, os.Stdout, os.Stderr)) }

func run(input io.Reader, output, problems io.Writer) int {
	runs, err := report(input, output)
	if err != nil {
		fmt.Fprintln(problems, "snapdemo:", err)
		return 2
	}
	if len(runs) > 0 {
		return 1
	}
	return 0
}

func readJob(input io.Reader) (j job, err error) {
	var text bytes.Buffer
	decoder := json.NewDecoder(io.TeeReader(input, &text))

	// A misspelled rule would otherwise be taken as 0.
	decoder.DisallowUnknownFields()
	if err := decoder.Decode(&j); err != nil {
		return j, err
	}
	if _, err := decoder.Token(); err != io.EOF {
		return j, errors.New("there's more after its end")
	}
	return j, checkKeys(text.Bytes(), reflect.TypeOf(j))
}

// checkKeys refuses what the decoder passes over in silence: a key that comes twice, and a null in
// place of anything but a list. The object has already been decoded as a struct of this type.
func checkKeys(object []byte, structType reflect.Type) error {
	decoder := json.NewDecoder(bytes.NewReader(object))
	if _, err := decoder.Token(); err != nil {
		return err
	}

	spellings := map[string]string{}
	for decoder.More() {
		token, err := decoder.Token()
		if err != nil {
			return err
		}
		var value json.RawMessage
		if err := decoder.Decode(&value); err != nil {
			return err
		}

		// This is how the decoder matches a key with a field.
		key := token.(string)
		field, _ := structType.FieldByNameFunc(func(name string) bool { return strings.EqualFold(name, key) })
		switch first, isRepeat := spellings[field.Name]; {
		case isRepeat && first == key:
			return fmt.Errorf("the key %q comes twice", key)
		case isRepeat:
			return fmt.Errorf("the key %q comes again as %q", first, key)
		case string(value) == "null" && field.Type.Kind() != reflect.Slice:
			return fmt.Errorf("the key %q has a null", key)
		case field.Type.Kind() == reflect.Struct:
			if err := checkKeys(value, field.Type); err != nil {
				return err
			}
		}
		spellings[field.Name] = key
	}
	return nil
}

func report(input io.Reader, output io.Writer) ([]cutsnap.Run, error) {
	j, err := readJob(input)
	if err != nil {
		return nil, fmt.Errorf("reading the job: %w", err)
	}

	oldStarts, oldEnds := slices.Clone(j.Starts), slices.Clone(j.Ends)
	track := cutsnap.Track{Starts: j.Starts, Ends: j.Ends, Chars: j.Chars}
	runs, err := cutsnap.Snap(track, j.Cuts, j.Rules)
	if err != nil {
		return nil, err
	}

	out := bufio.NewWriter(output)
	for i, start := range j.Starts {
		fmt.Fprintf(out, "%d: %d-%d", i, oldStarts[i], oldEnds[i])
		if start != oldStarts[i] || j.Ends[i] != oldEnds[i] {
			fmt.Fprintf(out, " -> %d-%d", start, j.Ends[i])
		}
		fmt.Fprintln(out)
	}
	for _, r := range runs {
		fmt.Fprintf(out, "can't meet the rules: %d to %d, stuck at %d\n", r.First, r.End-1, r.StuckAt)
	}
	return runs, out.Flush()
}
