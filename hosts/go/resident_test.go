package cutsnap

import (
	"fmt"
	"os"
	"os/exec"
	"runtime"
	"strings"
	"testing"
)

// inOwnProcess runs the test's body in a new process, so that it sees no other test's memory.
func inOwnProcess(t *testing.T, body func()) {
	if runtime.GOOS != "linux" {
		t.Skip("only Linux's count of resident memory is read")
	}
	if os.Getenv("CUTSNAP_OWN_PROCESS") != "" {
		body()
		return
	}
	only := "^" + strings.ReplaceAll(t.Name(), "/", "$/^") + "$"
	child := exec.Command(os.Args[0], "-test.v", "-test.run", only)
	child.Env = append(os.Environ(), "CUTSNAP_OWN_PROCESS=1")
	output, err := child.CombinedOutput()
	if err != nil || !strings.Contains(string(output), "--- PASS: "+t.Name()) {
		t.Errorf("%v\n%s", err, output)
	}
}

// resident returns how many bytes the process has in memory, and the most that it has had.
func resident(t *testing.T) (now, peak int) {
	status, err := os.ReadFile("/proc/self/status")
	if err != nil {
		t.Fatal(err)
	}
	read := func(label string) (kib int) {
		_, rest, _ := strings.Cut(string(status), label)
		if _, err := fmt.Sscan(rest, &kib); err != nil {
			t.Fatal(label, err)
		}
		return kib
	}
	return read("VmRSS:") << 10, read("VmHWM:") << 10
}

// onNewThread starts a call on a thread that lasts as long as the test, and says when it's done.
func onNewThread(t *testing.T, call func()) <-chan struct{} {
	done, testEnded := make(chan struct{}), make(chan struct{})
	t.Cleanup(func() { close(testEnded) })
	go func() {
		runtime.LockOSThread()
		call()
		close(done)
		<-testEnded
	}()
	return done
}

func TestTwelveCallsInTurnFitWhereOneDoes(t *testing.T) {
	inOwnProcess(t, func() {
		for range 12 {
			<-onNewThread(t, func() {
				if _, err := Snap(makeSteady(2000, 50, 200, 30), nil, round.withShift(1200)); err != nil {
					t.Error(err)
				}
			})
		}
		if now, peak := resident(t); now >= 100*mib || peak > 300*mib {
			t.Errorf("%d MiB are resident, and %d were", now/mib, peak/mib)
		}
	})
}

// Calls that use memory in different ways, and that end in each way.
func TestNoKindOfCallLeavesMoreThanAFewMiBAThread(t *testing.T) {
	const threads, maxMemory, fewMiB = 6, 64 * mib, 6 * mib
	for _, c := range []struct {
		name  string
		make  func() Track
		shift uint32
		want  error
	}{
		{"small rows", func() Track { return makeSteady(20_000, 62, 60, 10) }, 120, nil},
		{"wide rows", func() Track { return makeSteady(900, 50, 200, 30) }, 1200, nil},
		{"huge rows", func() Track { return makeSteady(1, 0, 200_000, 30) }, 1e6, nil},
		{"many groups", func() Track { return makeSteady(1_000_000, 200, 60, 10) }, 0, nil},
		{"small rows and then huge ones", func() Track {
			track := makeSteady(20_001, 62, 60, 10)
			track.Starts[20_000], track.Ends[20_000] = 1e9, 1e9+500_000
			return track
		}, 1e6, nil},
		{"too many rows", func() Track { return makeSteady(2000, 50, 200, 30) }, 1e4, ErrOutOfMemory},
		{"too huge a row", func() Track { return makeSteady(1, 0, 1e9, 30) }, 1e9, ErrOutOfMemory},
		{"refused", func() Track {
			track := makeSteady(2_000_000, 200, 60, 10)
			track.Chars = nil
			return track
		}, 12, ErrSizesDiffer},
	} {
		t.Run(c.name, func(t *testing.T) {
			inOwnProcess(t, func() {
				rules := round.withShift(c.shift)
				rules.MaxMemory = maxMemory

				// The tracks are made first, so that all that's added is the calls'.
				var calls []func()
				copies := 0
				for range 2 * threads {
					track := c.make()
					copies = 4 * (len(track.Starts) + len(track.Ends))
					calls = append(calls, func() {
						if _, err := Snap(track, nil, rules); err != c.want {
							t.Errorf("wanted %v, got %v", c.want, err)
						}
					})
				}
				before, _ := resident(t)

				for _, call := range calls[:threads] {
					<-onNewThread(t, call)
				}
				inTurn, peak := resident(t)
				if inTurn-before > threads*fewMiB || peak-inTurn > maxMemory+copies {
					t.Errorf("in turn, %d MiB grew to %d and fell to %d", before/mib, peak/mib, inTurn/mib)
				}

				var running []<-chan struct{}
				for _, call := range calls[threads:] {
					running = append(running, onNewThread(t, call))
				}
				for _, done := range running {
					<-done
				}
				if atOnce, _ := resident(t); atOnce-inTurn > threads*fewMiB {
					t.Errorf("at once, %d MiB grew to %d", inTurn/mib, atOnce/mib)
				}
				runtime.KeepAlive(calls)
			})
		})
	}
}
