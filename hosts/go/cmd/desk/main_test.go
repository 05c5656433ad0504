package main

import (
	"errors"
	"io"
	"log"
	"os"
	"strings"
	"testing"
	"testing/iotest"

	"holdrouter"
)

func TestABadLineStopsTheRun(t *testing.T) {
	for input, want := range map[string]error{
		"scan 100 7":     errUsage,
		"renew 100":      errUsage,
		"request 10 7 9": holdrouter.ErrUnknownBranch,
		"scan 100 7 1 9": holdrouter.ErrUnknownBranch,
		"cancel 10":      holdrouter.ErrUnknownRequest,
		"pickup 10":      errUsage,
		"pickup 10 2":    holdrouter.ErrUnknownRequest,
		"day 1":          errUsage,
		"day 0 2 4 7":    holdrouter.ErrBadDay,
		"day 1 2 0 7":    holdrouter.ErrBadAllowance,
		"jobs 9":         holdrouter.ErrUnknownBranch,

		"day 1 2 4 7\nday 16 2 4 7": holdrouter.ErrDistantDay,
	} {
		if err := run(strings.NewReader(input), io.Discard); !errors.Is(err, want) {
			t.Errorf("%q: got %v, want %v", input, err, want)
		}
	}
}

var errDevice = errors.New("the device failed")

// A fullDisk fails each write that it has no room for.
type fullDisk struct{ room int }

func (d *fullDisk) Write(data []byte) (int, error) {
	written := min(len(data), d.room)
	d.room -= written
	if written < len(data) {
		return written, errDevice
	}
	return written, nil
}

func TestAFullDiskStopsTheRun(t *testing.T) {
	if err := run(strings.NewReader("scan 100 7 1\n"), &fullDisk{}); !errors.Is(err, errDevice) {
		t.Errorf("got %v, want %v", err, errDevice)
	}
}

// day returns the events in day.txt, and what the desk prints for them if nothing fails.
func day(t *testing.T) (events, printed string) {
	t.Helper()
	contents, err := os.ReadFile("day.txt")
	if err != nil {
		t.Fatal(err)
	}
	return string(contents), output(t, string(contents))
}

func output(t *testing.T, events string) string {
	t.Helper()
	var printed strings.Builder
	if err := run(strings.NewReader(events), &printed); err != nil {
		t.Fatal(err)
	}
	return printed.String()
}

func TestARunOnlySucceedsIfAllOfItIsPrinted(t *testing.T) {
	events, printed := day(t)
	for room := range len(printed) + 1 {
		var want error
		if room < len(printed) {
			want = errDevice
		}
		if err := run(strings.NewReader(events), &fullDisk{room}); !errors.Is(err, want) {
			t.Fatalf("with room for %d of %d bytes, got %v, want %v", room, len(printed), err, want)
		}
	}
}

// brokenAfter reads this text, and then fails.
func brokenAfter(text string) io.Reader {
	return io.MultiReader(strings.NewReader(text), iotest.ErrReader(errDevice))
}

func TestHalfALineDoesNotCancelAnotherRequest(t *testing.T) {
	const before = "request 1 7 2\nrequest 10 7 3\n"
	var printed strings.Builder
	err := run(brokenAfter(before+"cancel 1"), &printed) // The whole line is "cancel 10".
	if !errors.Is(err, errDevice) || printed.String() != before {
		t.Errorf("got %q and error %v", printed.String(), err)
	}
}

func TestAFailedReadStopsTheRunAfterItsLastWholeLine(t *testing.T) {
	events, _ := day(t)
	for size := range len(events) + 1 {
		read := events[:size]
		want := output(t, read[:strings.LastIndex(read, "\n")+1])
		var printed strings.Builder
		if err := run(brokenAfter(read), &printed); !errors.Is(err, errDevice) || printed.String() != want {
			t.Fatalf("after %d bytes, got %q and error %v, want %q", size, printed.String(), err, want)
		}
	}
}

func TestTheLastLineNeedsNoNewline(t *testing.T) {
	if got := output(t, "request 10 7 3"); got != "request 10 7 3\n" {
		t.Errorf("got %q", got)
	}
}

func Example() {
	day, err := os.Open("day.txt")
	if err != nil {
		log.Fatal(err)
	}
	defer day.Close()
	if err := run(day, os.Stdout); err != nil {
		log.Fatal(err)
	}
	// Output:
	// scan 100 7 1
	//   -> shelve copy 100 at branch 1
	// request 10 7 3
	//   -> pull copy 100 at branch 1 (request 10)
	// scan 100 7 1
	//   -> ship copy 100 to branch 3 (request 10)
	// request 11 7 4
	// scan 101 7 3
	//   -> release copy 100, last seen at branch 1 (request 10)
	//   -> set aside copy 101 at branch 3 (request 10)
	// scan 100 7 2
	//   -> ship copy 100 to branch 4 (request 11)
	// fill 10 101
	//   -> release copy 101, last seen at branch 3 (request 10)
	// missing 100
	//   -> release copy 100, last seen at branch 2 (request 11)
	// request 12 7 1
	// request 13 7 1
	// request 14 7 1
	// scan 102 7 1
	//   -> set aside copy 102 at branch 1 (request 12)
	// scan 103 7 1
	//   -> set aside copy 103 at branch 1 (request 13)
	// scan 104 7 1
	//   -> ship copy 104 to branch 4 (request 11)
	// suspend 11
	//   -> release copy 104, last seen at branch 1 (request 11)
	// scan 104 7 1
	//   -> set aside copy 104 at branch 1 (request 14)
	// request 15 7 2
	// resume 11
	// scan 100 7 3
	//   -> ship copy 100 to branch 4 (request 11)
}

func Example_week() {
	week, err := os.Open("week.txt")
	if err != nil {
		log.Fatal(err)
	}
	defer week.Close()
	if err := run(week, os.Stdout); err != nil {
		log.Fatal(err)
	}
	// Output:
	// day 1 2 4 7
	// request 10 7 3
	// scan 100 7 3
	//   -> set aside copy 100 at branch 3 (request 10)
	// request 11 7 4
	// scan 101 7 1
	//   -> ship copy 101 to branch 4 (request 11)
	// request 12 7 2
	// suspend 12 8
	// jobs 4
	//   -> ship copy 101 to branch 4 (request 11), title 7, day 1
	// day 5 2 4 7
	//   -> release copy 101, last seen at branch 1 (request 11)
	//   -> search for copy 101 at branch 1
	// jobs 1
	//   -> search for copy 101 at branch 1, title 7, day 5
	// scan 101 7 1
	//   -> ship copy 101 to branch 4 (request 11)
	// scan 102 7 1
	//   -> shelve copy 102 at branch 1
	// day 8 2 4 7
	//   -> release copy 100, last seen at branch 3 (request 10)
	//   -> pull copy 100 at branch 3
	//   -> pull copy 102 at branch 1 (request 12)
	//   -> request 10 has expired
	// jobs 3
	//   -> pull copy 100 at branch 3, title 7, day 8
	// pickup 11 2
	// jobs 2
	//   -> ship copy 101 to branch 2 (request 11), title 7, day 8
	// scan 101 7 2
	//   -> set aside copy 101 at branch 2 (request 11)
	// pickup 11 1
	//   -> release copy 101, last seen at branch 2 (request 11)
	//   -> pull copy 101 from the hold shelf at branch 2 (request 11)
}
