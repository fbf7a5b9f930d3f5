// Snapdemo reads a track, its cuts and the house rules as JSON on standard input, and prints what
// becomes of each subtitle. It exits with 1 if a run can't meet the rules, and 2 for bad input.
package main

import (
	"bufio"
	"bytes"
	"encoding/json"
	"errors"
	"fmt"
	"io"
	"os"
	"reflect"
	"slices"
	"strings"

	"cutsnap"
)

type job struct {
	Starts, Ends, Chars, Cuts []uint32
	Rules                     cutsnap.Rules
}

func main() { os.Exit(run(os.Stdin, os.Stdout, os.Stderr)) }

// run does the job in the input, and returns the exit code.
func run(input io.Reader, output, problems io.Writer) int {
	refuse := func(err error) int {
		fmt.Fprintln(problems, "snapdemo:", err)
		return 2
	}

	given, err := readJob(input)
	if err != nil {
		return refuse(fmt.Errorf("reading the job: %w", err))
	}
	snapped, runs, err := given.snap()
	if err != nil {
		return refuse(err)
	}
	if err := printAnswer(output, given, snapped, runs); err != nil {
		return refuse(err)
	}
	if len(runs) > 0 {
		return 1
	}
	return 0
}

// snap returns the new times, and leaves the job's as they were given.
func (j job) snap() (cutsnap.Track, []cutsnap.Run, error) {
	track := cutsnap.Track{Starts: slices.Clone(j.Starts), Ends: slices.Clone(j.Ends), Chars: j.Chars}
	runs, err := cutsnap.Snap(track, j.Cuts, j.Rules)
	return track, runs, err
}

func printAnswer(output io.Writer, given job, snapped cutsnap.Track, runs []cutsnap.Run) error {
	out := bufio.NewWriter(output)
	for i, start := range snapped.Starts {
		fmt.Fprintf(out, "%d: %d-%d", i, given.Starts[i], given.Ends[i])
		if end := snapped.Ends[i]; start != given.Starts[i] || end != given.Ends[i] {
			fmt.Fprintf(out, " -> %d-%d", start, end)
		}
		fmt.Fprintln(out)
	}
	for _, r := range runs {
		fmt.Fprintf(out, "can't meet the rules: %d to %d, stuck at %d\n", r.First, r.End-1, r.StuckAt)
	}
	return out.Flush()
}

func readJob(input io.Reader) (j job, err error) {
	var text bytes.Buffer
	decoder := json.NewDecoder(io.TeeReader(input, &text))

	// A misspelled rule would otherwise be taken as 0.
	decoder.DisallowUnknownFields()
	if err := decoder.Decode(&j); err != nil {
		return j, err
	}
	if _, err := decoder.Token(); err != io.EOF {
		return j, errors.New("there's more after its end")
	}
	return j, checkObject(text.Bytes(), reflect.TypeOf(j))
}

// checkObject refuses what the decoder passes over in silence, which is a key that comes twice, or
// a null. The object has already been decoded as a struct of this type.
func checkObject(object []byte, structType reflect.Type) error {
	decoder := json.NewDecoder(bytes.NewReader(object))
	if _, err := decoder.Token(); err != nil {
		return err
	}

	spellings := map[string]string{}
	for decoder.More() {
		token, err := decoder.Token()
		if err != nil {
			return err
		}
		var value json.RawMessage
		if err := decoder.Decode(&value); err != nil {
			return err
		}

		// This is how the decoder matches a key with a field.
		key := token.(string)
		field, _ := structType.FieldByNameFunc(func(name string) bool { return strings.EqualFold(name, key) })
		switch first, isRepeat := spellings[field.Name]; {
		case isRepeat && first == key:
			return fmt.Errorf("the key %q comes twice", key)
		case isRepeat:
			return fmt.Errorf("the key %q comes again as %q", first, key)
		}
		spellings[field.Name] = key

		if err := checkValue(key, value, field.Type); err != nil {
			return err
		}
	}
	return nil
}

// checkValue refuses a null, which the decoder would take as 0. One may stand for a whole list,
// since that's how Go writes an empty one.
func checkValue(key string, value []byte, valueType reflect.Type) error {
	isNull, isList := string(value) == "null", valueType.Kind() == reflect.Slice
	switch {
	case isNull && isList:
		return nil
	case isNull:
		return fmt.Errorf("the key %q has a null", key)
	case isList && bytes.Contains(value, []byte("null")): // Its other items are all numbers.
		return errors.New("a list has a null in it")
	case valueType.Kind() == reflect.Struct:
		return checkObject(value, valueType)
	}
	return nil
}
