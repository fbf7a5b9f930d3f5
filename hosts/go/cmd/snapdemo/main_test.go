package main

import (
	_ "embed"
	"encoding/json"
	"fmt"
	"regexp"
	"strings"
	"testing"
	"unicode"
)

//go:embed scene.json
var scene string

const sceneReport = `0: 97-202 -> 100-200
1: 300-330 -> 290-330
2: 332-400
3: 500-540 -> 500-539
4: 541-560
5: 700-750
6: 757-767 -> 752-772
7: 900-1070 -> 900-1068
8: 1150-1205 -> 1150-1200
can't meet the rules: 4 to 4, stuck at 4
`

const (
	rates = `"frameRate": {"count": 24, "seconds": 1}, "readingSpeed": {"count": 12, "seconds": 1}`
	rules = `"rules": {` + rates + `, "maxShift": 5}`

	unreadable = "snapdemo: reading the job: "
)

// runDemo returns what the demo prints on each stream, and its exit code.
func runDemo(input string) (output, problems string, code int) {
	var out, errOut strings.Builder
	code = run(strings.NewReader(input), &out, &errOut)
	return out.String(), errOut.String(), code
}

// checkRun fails unless the demo prints just this, and exits with this code.
func checkRun(t *testing.T, input, wantOutput, wantProblems string, wantCode int) {
	t.Helper()
	output, problems, code := runDemo(input)
	if code != wantCode || output != wantOutput || problems != wantProblems {
		t.Errorf("%s\ngave %d, %q, %q", input, code, output, problems)
	}
}

// checkRefused fails unless the demo can't read the job, for this reason.
func checkRefused(t *testing.T, input, reason string) {
	t.Helper()
	checkRun(t, input, "", unreadable+reason+"\n", 2)
}

func TestAnAnswerIsPrinted(t *testing.T) {
	checkRun(t, scene, sceneReport, "", 1)
	checkRun(t, `{"starts": [0], "ends": [8], "chars": [5], `+rules+`}`, "0: 0-8 -> 0-10\n", "", 0)
	checkRun(t, `{"cuts": null, `+rules+`}`, "", "", 0)
}

func TestTheLibrarysRefusalIsPrinted(t *testing.T) {
	checkRun(t, `{"starts": [9], "ends": [8], "chars": [5], `+rules+`}`,
		"", "snapdemo: subtitle 0 ends before it starts\n", 2)
	checkRun(t, `{"rules": {`+rates+`, "maxShift": 5, "minDuration": 21, "maxDuration": 20}}`,
		"", "snapdemo: MaxDuration is less than MinDuration\n", 2)
}

func TestAMalformedJobIsRefused(t *testing.T) {
	checkRefused(t, "", "EOF")
	checkRefused(t, `{`+rules+`}`+scene, "there's more after its end")
	checkRefused(t, `{`+rules+`}, "cuts": [2]}`, "there's more after its end")
	checkRefused(t, `{"starts": [0], "ends": [8], "chars": [null], `+rules+`}`, "a list has a null in it")
	checkRefused(t, `{"rules": {"gap": 2}}`, `json: unknown field "gap"`)
}

// With no shift, the overlap can't be mended. With no margin, the cut does no harm.
func TestADistanceThatsLeftOutIs0(t *testing.T) {
	checkRun(t, `{"starts": [100, 140], "ends": [145, 150], "chars": [10, 5], "cuts": [102],
		"rules": {`+rates+`}}`,
		"0: 100-145\n1: 140-150\ncan't meet the rules: 0 to 1, stuck at 1\n", "", 1)
}

func TestOnlyAWholeNumberIsTakenAsAFrameOrACount(t *testing.T) {
	lists, _, _ := strings.Cut(scene, `"rules"`)
	for _, at := range regexp.MustCompile(`\d+`).FindAllStringIndex(lists, -1) {
		for _, item := range []string{`null`, `false`, `"7"`, `[]`, `{}`, `-1`, `7.5`, `4294967296`} {
			input := scene[:at[0]] + item + scene[at[1]:]
			output, problems, code := runDemo(input)
			if output != "" || !strings.HasPrefix(problems, unreadable) || code != 2 {
				t.Fatalf("%s\ngave %d, %q, %q", input, code, output, problems)
			}
		}
	}
}

func TestNoPartOfAJobIsDropped(t *testing.T) {
	const whole = `{"starts": [97], "ends": [202], "chars": [20], "cuts": [100, 200], "rules": {
		"frameRate": {"count": 24, "seconds": 1}, "readingSpeed": {"count": 12, "seconds": 1},
		"minGap": 2, "maxShift": 12, "beforeCut": 11, "afterCut": 11,
		"minDuration": 20, "maxDuration": 168, "minPause": 12, "videoEnd": 1000}}`
	with := func(old, new string) string { return strings.Replace(whole, old, new, 1) }

	checkRun(t, whole, "0: 97-202 -> 100-200\n", "", 0)
	checkRun(t, with(`[100, 200]`, `null`), "0: 97-202\n", "", 0)
	checkRefused(t, with(`}}`, `}, "cuts": []}`), `the key "cuts" comes twice`)
	checkRefused(t, with(`}}`, `, "BeforeCut": 0}}`), `the key "beforeCut" comes again as "BeforeCut"`)
	checkRefused(t, with(`"beforeCut": 11`, `"beforeCut": null`), `the key "beforeCut" has a null`)
}

// eachMember gives every key that a job can have, at any depth, with its value in the scene and the
// text on each side of them.
func eachMember(t *testing.T, visit func(before, key, value, after string)) {
	fullScene := strings.Replace(scene, `"minGap"`, `"maxMemory": 0, "minGap"`, 1)
	checkRun(t, fullScene, sceneReport, "", 1)
	for _, at := range regexp.MustCompile(`"(\w+)": *`).FindAllStringSubmatchIndex(fullScene, -1) {
		var value json.RawMessage
		if err := json.NewDecoder(strings.NewReader(fullScene[at[1]:])).Decode(&value); err != nil {
			t.Fatal(err)
		}
		visit(fullScene[:at[0]], fullScene[at[2]:at[3]], string(value), fullScene[at[1]+len(value):])
	}
}

// spellings returns the key with each letter in turn in each of its cases. Some aren't ASCII.
func spellings(key string) []string {
	all := []string{key, strings.ToUpper(key)}
	for i, letter := range key {
		for other := unicode.SimpleFold(letter); other != letter; other = unicode.SimpleFold(other) {
			all = append(all, key[:i]+string(other)+key[i+1:])
		}
	}
	return all
}

func TestAnyKeyMayComeOnlyOnceInAnySpelling(t *testing.T) {
	eachMember(t, func(before, key, value, after string) {
		for _, spelling := range spellings(key) {
			reason := fmt.Sprintf("the key %q comes again as %q", key, spelling)
			if spelling == key {
				reason = fmt.Sprintf("the key %q comes twice", key)
			}
			escaped := ""
			for _, letter := range spelling {
				escaped += fmt.Sprintf(`\u%04x`, letter)
			}
			for _, written := range []string{spelling, escaped} {
				member := `"` + written + `": ` + value
				checkRun(t, before+member+after, sceneReport, "", 1)
				checkRefused(t, before+`"`+key+`": `+value+", "+member+after, reason)
			}
		}
	})
}

func TestANullOnlyStandsForAnEmptyList(t *testing.T) {
	eachMember(t, func(before, key, value, after string) {
		for _, spelling := range spellings(key) {
			with := func(value string) string { return before + `"` + spelling + `": ` + value + after }
			if value[0] != '[' {
				checkRefused(t, with("null"), fmt.Sprintf("the key %q has a null", spelling))
				continue
			}
			output, problems, code := runDemo(with("[]"))
			checkRun(t, with("null"), output, problems, code)
			checkRefused(t, with(`null, "`+spelling+`": `+value), fmt.Sprintf("the key %q comes twice", spelling))
		}
	})
}
