package cutsnap

import (
	"fmt"
	"os"
	"os/exec"
	"runtime"
	"strings"
	"testing"
)

const mib = 1 << 20

// inOwnProcess runs the test's body in a new process, so that it sees no other test's memory.
func inOwnProcess(t *testing.T, body func()) {
	if runtime.GOOS != "linux" {
		t.Skip("only Linux's count of resident memory is read")
	}
	if os.Getenv("CUTSNAP_OWN_PROCESS") != "" {
		body()
		return
	}
	only := "^" + strings.ReplaceAll(t.Name(), "/", "$/^") + "$"
	child := exec.Command(os.Args[0], "-test.v", "-test.run", only)
	child.Env = append(os.Environ(), "CUTSNAP_OWN_PROCESS=1")
	output, err := child.CombinedOutput()
	if err != nil || !strings.Contains(string(output), "--- PASS: "+t.Name()) {
		t.Errorf("%v\n%s", err, output)
	}
}

// resident returns how many bytes the process has in memory, and the most that it has had.
func resident(t *testing.T) (now, peak int) {
	status, err := os.ReadFile("/proc/self/status")
	if err != nil {
		t.Fatal(err)
	}
	read := func(label string) (kib int) {
		_, rest, _ := strings.Cut(string(status), label)
		if _, err := fmt.Sscan(rest, &kib); err != nil {
			t.Fatal(label, err)
		}
		return kib
	}
	return read("VmRSS:") << 10, read("VmHWM:") << 10
}

// onNewThread starts a call on a thread that lasts as long as the test, and says when it's done.
func onNewThread(t *testing.T, call func()) <-chan struct{} {
	done, testEnded := make(chan struct{}), make(chan struct{})
	t.Cleanup(func() { close(testEnded) })
	go func() {
		runtime.LockOSThread()
		call()
		close(done)
		<-testEnded
	}()
	return done
}

// makeSteady returns subtitles that are all alike, one of which starts every so many frames.
func makeSteady(count int, every, length, chars uint32) Track {
	track := Track{make([]uint32, count), make([]uint32, count), make([]uint32, count)}
	for i := range uint32(count) {
		track.Starts[i], track.Ends[i], track.Chars[i] = i*every, i*every+length, chars
	}
	return track
}

func rulesWithShift(shift uint32) Rules {
	return Rules{
		FrameRate: Rate{24, 1}, ReadingSpeed: Rate{12, 1},
		MinGap: 2, MaxShift: shift, BeforeCut: 11, AfterCut: 11,
		MinDuration: 20, MaxDuration: 168, MinPause: 12,
	}
}

func TestTwelveCallsInTurnFitWhereOneDoes(t *testing.T) {
	inOwnProcess(t, func() {
		for range 12 {
			<-onNewThread(t, func() {
				if _, err := Snap(makeSteady(2000, 50, 200, 30), nil, rulesWithShift(1200)); err != nil {
					t.Error(err)
				}
			})
		}
		if now, peak := resident(t); now >= 100*mib || peak > 300*mib {
			t.Errorf("%d MiB are resident, and %d were", now/mib, peak/mib)
		}
	})
}
