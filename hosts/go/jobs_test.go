package holdrouter_test

import (
	"fmt"
	"slices"
	"testing"

	. "holdrouter"
)

func wantJobs(t *testing.T, router *Router, branch Branch, want ...string) {
	t.Helper()
	jobs, err := router.Jobs(branch)
	var got []string
	for _, job := range jobs {
		got = append(got, fmt.Sprintf("%v, title %d, day %d", job.Order, job.Title, job.Day))
	}
	if err != nil || !slices.Equal(got, want) {
		t.Fatalf("got %q and error %v, want %q", got, err, want)
	}
}

func TestABranchListsItsJobsLowestCopyFirst(t *testing.T) {
	router, home := newRouter(t), Branch(3)
	gives(t, "ship copy 102 to branch 3")(router.Scan(102, 7, 1, &home))
	gives(t, "shelve copy 101 at branch 3")(router.Scan(101, 8, 3, nil))
	gives(t, "pull copy 101 at branch 3 (request 10)")(router.Request(10, 8, 1))
	gives(t)(router.Request(11, 7, 3))
	gives(t, "set aside copy 100 at branch 3 (request 11)")(router.Scan(100, 7, 3, nil))
	wantJobs(t, router, 1)
	wantJobs(t, router, 3,
		"set aside copy 100 at branch 3 (request 11), title 7, day 0",
		"pull copy 101 at branch 3 (request 10), title 8, day 0",
		"ship copy 102 to branch 3, title 7, day 0",
	)
	refused(t, ErrUnknownBranch)(router.Jobs(9))
}

func TestAStartTakesTheDayOfEachJob(t *testing.T) {
	ready := Hold{Request: 10, Pickup: 3, Stage: Ready, Book: 100, LastSeen: 3, Day: 18}
	router := start(t, van, ofTitle(7, ready, Hold{Request: 11, Pickup: 1, Day: -1}), []FreeCopy{{101, 7, 3}},
		"pull copy 101 at branch 3 (request 11)")
	wantHolds(t, router, 7, ready, Hold{Request: 11, Pickup: 1, Stage: Pulling, Book: 101, LastSeen: 3})
	wantJobs(t, router, 3,
		"set aside copy 100 at branch 3 (request 10), title 7, day 18",
		"pull copy 101 at branch 3 (request 11), title 7, day 0",
	)
}
