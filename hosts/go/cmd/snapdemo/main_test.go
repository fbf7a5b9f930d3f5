package main

import (
	_ "embed"
	"encoding/json"
	"fmt"
	"io"
	"regexp"
	"strings"
	"testing"
	"unicode"
)

//go:embed scene.json
var scene string

const sceneReport = `0: 97-202 -> 100-200
1: 300-330 -> 290-330
2: 332-400
3: 500-540 -> 500-539
4: 541-560
5: 700-750
6: 757-767 -> 752-772
7: 900-1070 -> 900-1068
8: 1150-1205 -> 1150-1200
can't meet the rules: 4 to 4, stuck at 4
`

func TestReportsAndExitCodes(t *testing.T) {
	const rules = `"rules": {"frameRate": {"count": 24, "seconds": 1}, "maxShift": 5,
		"readingSpeed": {"count": 12, "seconds": 1}}`
	for _, c := range []struct {
		input, output, problems string
		code                    int
	}{
		{scene, sceneReport, "", 1},
		{`{"starts": [0], "ends": [8], "chars": [5], ` + rules + `}`, "0: 0-8 -> 0-10\n", "", 0},
		{`{"cuts": null, ` + rules + `}`, "", "", 0}, // That's how Go writes an empty slice.
		{`{"starts": [9], "ends": [8], "chars": [5], ` + rules + `}`, "",
			"snapdemo: subtitle 0 ends before it starts\n", 2},
		{`{` + strings.TrimSuffix(rules, `}`) + `, "minDuration": 21, "maxDuration": 20}}`, "",
			"snapdemo: MaxDuration is less than MinDuration\n", 2},
		{`{` + rules + `}` + scene, "", "snapdemo: reading the job: there's more after its end\n", 2},
		{`{` + rules + `}, "cuts": [2]}`, "",
			"snapdemo: reading the job: there's more after its end\n", 2},
		{`{"starts": [0], "ends": [8], "chars": [null], ` + rules + `}`, "",
			"snapdemo: reading the job: a list has a null in it\n", 2},
		{`{"rules": {"gap": 2}}`, "", "snapdemo: reading the job: json: unknown field \"gap\"\n", 2},
	} {
		checkRun(t, c.input, c.output, c.problems, c.code)
	}
}

// With no shift, the overlap can't be mended. With no margin, the cut does no harm.
func TestADistanceThatsLeftOutIs0(t *testing.T) {
	checkRun(t, `{"starts": [100, 140], "ends": [145, 150], "chars": [10, 5], "cuts": [102], "rules": {
		"frameRate": {"count": 24, "seconds": 1}, "readingSpeed": {"count": 12, "seconds": 1}}}`,
		"0: 100-145\n1: 140-150\ncan't meet the rules: 0 to 1, stuck at 1\n", "", 1)
}

func TestNoInputIsRefused(t *testing.T) { checkRefused(t, "", "EOF") }

func TestOnlyAWholeNumberIsTakenAsAFrameOrACount(t *testing.T) {
	lists, _, _ := strings.Cut(scene, `"rules"`)
	for _, at := range regexp.MustCompile(`\d+`).FindAllStringIndex(lists, -1) {
		for _, item := range []string{`null`, `false`, `"7"`, `[]`, `{}`, `-1`, `7.5`, `4294967296`} {
			input := scene[:at[0]] + item + scene[at[1]:]
			if _, err := report(strings.NewReader(input), io.Discard); err == nil ||
				!strings.HasPrefix(err.Error(), "reading the job") {
				t.Fatalf("%s\ngave %v", input, err)
			}
		}
	}
}

// checkRun fails unless the demo prints just this, and exits with this code.
func checkRun(t *testing.T, input, wantOutput, wantProblems string, wantCode int) {
	t.Helper()
	var output, problems strings.Builder
	code := run(strings.NewReader(input), &output, &problems)
	if code != wantCode || output.String() != wantOutput || problems.String() != wantProblems {
		t.Errorf("%s\ngave %d, %q, %q", input, code, &output, &problems)
	}
}

func checkRefused(t *testing.T, input, reason string) {
	t.Helper()
	checkRun(t, input, "", "snapdemo: reading the job: "+reason+"\n", 2)
}

func TestNoPartOfAJobIsDropped(t *testing.T) {
	const whole = `{"starts": [97], "ends": [202], "chars": [20], "cuts": [100, 200], "rules": {
		"frameRate": {"count": 24, "seconds": 1}, "readingSpeed": {"count": 12, "seconds": 1},
		"minGap": 2, "maxShift": 12, "beforeCut": 11, "afterCut": 11,
		"minDuration": 20, "maxDuration": 168, "minPause": 12, "videoEnd": 1000}}`
	with := func(old, new string) string { return strings.Replace(whole, old, new, 1) }

	checkRun(t, whole, "0: 97-202 -> 100-200\n", "", 0)
	checkRun(t, with(`[100, 200]`, `null`), "0: 97-202\n", "", 0)
	checkRefused(t, with(`}}`, `}, "cuts": []}`), `the key "cuts" comes twice`)
	checkRefused(t, with(`}}`, `, "BeforeCut": 0}}`), `the key "beforeCut" comes again as "BeforeCut"`)
	checkRefused(t, with(`"beforeCut": 11`, `"beforeCut": null`), `the key "beforeCut" has a null`)
}

// eachMember gives every key that a job can have, at any depth, with its value in the scene and the
// text on each side of them.
func eachMember(t *testing.T, visit func(before, key, value, after string)) {
	fullScene := strings.Replace(scene, `"minGap"`, `"maxMemory": 0, "minGap"`, 1)
	checkRun(t, fullScene, sceneReport, "", 1)
	for _, at := range regexp.MustCompile(`"(\w+)": *`).FindAllStringSubmatchIndex(fullScene, -1) {
		var value json.RawMessage
		if err := json.NewDecoder(strings.NewReader(fullScene[at[1]:])).Decode(&value); err != nil {
			t.Fatal(err)
		}
		visit(fullScene[:at[0]], fullScene[at[2]:at[3]], string(value), fullScene[at[1]+len(value):])
	}
}

// spellings returns the key with each letter in turn in each of its cases. Some aren't ASCII.
func spellings(key string) []string {
	all := []string{key, strings.ToUpper(key)}
	for i, letter := range key {
		for other := unicode.SimpleFold(letter); other != letter; other = unicode.SimpleFold(other) {
			all = append(all, key[:i]+string(other)+key[i+1:])
		}
	}
	return all
}

func TestAnyKeyMayComeOnlyOnceInAnySpelling(t *testing.T) {
	eachMember(t, func(before, key, value, after string) {
		for _, spelling := range spellings(key) {
			reason := fmt.Sprintf("the key %q comes again as %q", key, spelling)
			if spelling == key {
				reason = fmt.Sprintf("the key %q comes twice", key)
			}
			escaped := ""
			for _, letter := range spelling {
				escaped += fmt.Sprintf(`\u%04x`, letter)
			}
			for _, written := range []string{spelling, escaped} {
				member := `"` + written + `": ` + value
				checkRun(t, before+member+after, sceneReport, "", 1)
				checkRefused(t, before+`"`+key+`": `+value+", "+member+after, reason)
			}
		}
	})
}

func TestANullOnlyStandsForAnEmptyList(t *testing.T) {
	eachMember(t, func(before, key, value, after string) {
		for _, spelling := range spellings(key) {
			with := func(value string) string { return before + `"` + spelling + `": ` + value + after }
			if value[0] != '[' {
				checkRefused(t, with("null"), fmt.Sprintf("the key %q has a null", spelling))
				continue
			}
			var output, problems strings.Builder
			code := run(strings.NewReader(with("[]")), &output, &problems)
			checkRun(t, with("null"), output.String(), problems.String(), code)
			checkRefused(t, with(`null, "`+spelling+`": `+value), fmt.Sprintf("the key %q comes twice", spelling))
		}
	})
}
