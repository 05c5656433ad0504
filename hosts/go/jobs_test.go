package holdrouter_test

import (
	"testing"

	. "holdrouter"
)

func TestABranchListsItsJobsLowestCopyFirst(t *testing.T) {
	router, home := newRouter(t), Branch(3)
	gives(t, "ship copy 102 to branch 3")(router.Scan(102, 7, 1, &home))
	gives(t, "shelve copy 101 at branch 3")(router.Scan(101, 8, 3, nil))
	gives(t, "pull copy 101 at branch 3 (request 10)")(router.Request(10, 8, 1))
	gives(t)(router.Request(11, 7, 3))
	gives(t, "set aside copy 100 at branch 3 (request 11)")(router.Scan(100, 7, 3, nil))
	wantJobs(t, router, 1)
	wantJobs(t, router, 3,
		"set aside copy 100 at branch 3 (request 11), title 7, day 0",
		"pull copy 101 at branch 3 (request 10), title 8, day 0",
		"ship copy 102 to branch 3, title 7, day 0",
	)
	refused(t, ErrUnknownBranch)(router.Jobs(9))
}

func TestAStartTakesTheDayOfEachJob(t *testing.T) {
	ready := Hold{Request: 10, Pickup: 3, Stage: Ready, Book: 100, LastSeen: 3, Day: 18}
	requests := ofTitle(7, ready, Hold{Request: 11, Pickup: 1, Day: -1})
	router := started(t, "pull copy 101 at branch 3 (request 11)")(Start(van, 2, requests, []FreeCopy{{101, 7, 3}}))
	wantHolds(t, router, 7, ready, Hold{Request: 11, Pickup: 1, Stage: Pulling, Book: 101, LastSeen: 3})
	wantJobs(t, router, 3,
		"set aside copy 100 at branch 3 (request 10), title 7, day 18",
		"pull copy 101 at branch 3 (request 11), title 7, day 0",
	)
}

func TestAShipmentOutlastsItsRequestAndAnotherHasANewDay(t *testing.T) {
	router, home := newRouter(t), Branch(2)
	beginDay(t, router, 1, nil)
	gives(t)(router.Request(10, 7, 3))
	gives(t, "ship copy 100 to branch 3 (request 10)")(router.Scan(100, 7, 1, &home))
	beginDay(t, router, 2, nil)
	gives(t, "release copy 100, last seen at branch 1 (request 10)")(router.Cancel(10))
	wantJobs(t, router, 3, "ship copy 100 to branch 3, title 7, day 1")
	beginDay(t, router, 3, nil)
	gives(t, "ship copy 100 to branch 2")(router.Scan(100, 7, 3, &home))
	wantJobs(t, router, 2, "ship copy 100 to branch 2, title 7, day 3")
	wantJobs(t, router, 3)
}
