package holdrouter_test

import (
	"bytes"
	"math"
	"testing"

	. "holdrouter"
)

func TestACopyOnTheHoldShelfStaysWithItsReader(t *testing.T) {
	holds := []Hold{
		{Request: 10, Pickup: 3, Stage: Waiting, Passes: 1},
		{Request: 11, Pickup: 3, Stage: Ready, Book: 100, LastSeen: 3},
	}
	router := started(t)(Start(van, 2, ofTitle(7, holds...), nil))
	wantHolds(t, router, 7, holds...)
	gives(t, "set aside copy 100 at branch 3 (request 11)")(router.Scan(100, 7, 3, nil))
	wantHolds(t, router, 7, holds...)
	gives(t,
		"release copy 100, last seen at branch 3 (request 11)",
		"pull copy 100 at branch 3",
	)(router.Cancel(11))
}

func TestTheFirstPullsKeepToTheLimit(t *testing.T) {
	local, free := Hold{Request: 11, Pickup: 3}, []FreeCopy{{100, 7, 3}}
	atLimit, belowLimit := Hold{Request: 10, Pickup: 1, Passes: 2}, Hold{Request: 10, Pickup: 1, Passes: 1}
	started(t, "pull copy 100 at branch 3 (request 10)")(Start(van, 2, ofTitle(7, atLimit, local), free))
	router := started(t, "pull copy 100 at branch 3 (request 11)")(Start(van, 2, ofTitle(7, belowLimit, local), free))
	wantHolds(t, router, 7,
		Hold{Request: 10, Pickup: 1, Stage: Waiting, Passes: 2},
		Hold{Request: 11, Pickup: 3, Stage: Pulling, Book: 100, LastSeen: 3},
	)
}

func TestAStartedRouterCarriesOnAndMovesToANewRoute(t *testing.T) {
	router := started(t)(Start(van, 2, ofTitle(7,
		Hold{Request: 10, Pickup: 2, Stage: Suspended, Passes: 1},
		Hold{Request: 11, Pickup: 3, Stage: Traveling, Book: 100, LastSeen: 1},
		Hold{Request: 12, Pickup: 4, Stage: Pulling, Book: 101, LastSeen: 1},
	), []FreeCopy{{102, 7, 3}}))
	refused(t, ErrWrongTitle)(router.Scan(101, 8, 1, nil))
	refused(t, ErrWrongTitle)(router.Scan(102, 8, 1, nil))
	refused(t, ErrDuplicateRequest)(router.Request(12, 7, 1))
	gives(t, "pull copy 102 at branch 3 (request 10)")(router.Resume(10))
	gives(t,
		"release copy 100, last seen at branch 1 (request 11)",
		"set aside copy 103 at branch 3 (request 11)",
	)(router.Scan(103, 7, 3, nil))

	holds, err := router.Holds(7)
	if err != nil || len(holds) != 3 {
		t.Fatalf("%d holds, and error %v", len(holds), err)
	}
	moved := started(t)(Start([]Branch{1, 2, 5, 3, 4}, 2, ofTitle(7, holds...), nil))
	restored := load(t, save(t, moved))
	for _, router := range []*Router{moved, restored} {
		wantHolds(t, router, 7, holds...)
		gives(t)(router.Request(13, 7, 5))
		wantHolds(t, router, 7, append(holds, Hold{Request: 13, Pickup: 5})...)
	}
}

func TestAMoveKeepsTheJobsWithNoRequest(t *testing.T) {
	old, home := newRouter(t), Branch(2)
	beginDay(t, old, 1, nil)
	gives(t)(old.Request(10, 7, 3))
	gives(t)(old.Request(11, 7, 3))
	gives(t, "set aside copy 100 at branch 3 (request 10)")(old.Scan(100, 7, 3, nil))
	beginDay(t, old, 8, []Request{10},
		"release copy 100, last seen at branch 3 (request 10)",
		"pull copy 100 at branch 3",
	)
	gives(t, "ship copy 200 to branch 2")(old.Scan(200, 8, 1, &home))

	holds, err := old.Holds(7)
	if err != nil {
		t.Fatal(err)
	}
	jobs := append([]Job{{Order: Order{Action: Search, Book: 300, Branch: 4}, Title: 7}}, allJobs(t, old)...)
	moved := started(t)(Start([]Branch{1, 2, 3, 4, 5}, 2, ofTitle(7, holds...), nil, jobs...))
	for _, router := range []*Router{moved, load(t, save(t, moved))} {
		wantHolds(t, router, 7, Hold{Request: 11, Pickup: 3, Stage: Waiting})
		beginDay(t, router, 9, nil)
		wantJobs(t, router, 3, "pull copy 100 at branch 3, title 7, day 8")
		wantJobs(t, router, 2, "ship copy 200 to branch 2, title 8, day 8")
		wantJobs(t, router, 4, "search for copy 300 at branch 4, title 7, day 9")
		refused(t, ErrWrongTitle)(router.Scan(200, 7, 2, nil))
		gives(t, "set aside copy 100 at branch 3 (request 11)")(router.Scan(100, 7, 3, nil))
	}
}

func TestAStartListsAPullFromTheHoldShelfLikeAnyPullWithNoRequest(t *testing.T) {
	router := started(t)(Start(van, 2, nil, nil, Job{Order{Action: PullFromHoldShelf, Book: 100, Branch: 3}, 7, 5}))
	wantJobs(t, router, 3, "pull copy 100 at branch 3, title 7, day 5")
}

func TestBadJobsAreRefused(t *testing.T) {
	job := func(action Action, branch Branch, day Day) Job {
		return Job{Order{Action: action, Book: 100, Branch: branch}, 7, day}
	}
	search := job(Search, 1, 5)
	wantJobs(t, started(t)(Start(van, 2, nil, nil, search)), 1, "search for copy 100 at branch 1, title 7, day 5")

	for _, request := range []Request{10, 0} {
		startRefused(t, ErrBadJob)(Start(van, 2, nil, nil, Job{Order{Search, 100, 1, request, true}, 7, 5}))
	}
	for _, action := range []Action{Shelve, SetAside, Release, PullFromHoldShelf + 1, math.MaxUint8} {
		startRefused(t, ErrBadJob)(Start(van, 2, nil, nil, job(action, 1, 5)))
	}
	startRefused(t, ErrUnknownBranch)(Start(van, 2, nil, nil, job(Search, 9, 5)))
	startRefused(t, ErrBadDay)(Start(van, 2, nil, nil, job(Search, 1, -1)))
	startRefused(t, ErrDuplicateBook)(Start(van, 2, nil, nil, search, search))
	startRefused(t, ErrDuplicateBook)(Start(van, 2, nil, nil, search, job(Ship, 2, 5)))
	startRefused(t, ErrDuplicateBook)(Start(van, 2, nil, []FreeCopy{{100, 8, 1}}, search))
	startRefused(t, ErrDuplicateBook)(Start(van, 2, ofTitle(7, Hold{Request: 10, Pickup: 3, Stage: Pulling, Book: 100, LastSeen: 1}), nil, search))
}

func TestTheFirstPullsComeTitleByTitle(t *testing.T) {
	requests := []OpenRequest{{8, Hold{Request: 20, Pickup: 1}}, {7, Hold{Request: 10, Pickup: 1}}}
	free := []FreeCopy{{200, 8, 2}, {100, 7, 2}, {101, 7, 4}}
	started(t,
		"pull copy 101 at branch 4 (request 10)",
		"pull copy 200 at branch 2 (request 20)",
	)(Start(van, 2, requests, free))
}

func TestTheCopyOfAWaitingOrSuspendedRequestIsIgnored(t *testing.T) {
	router := started(t)(Start(van, 2, ofTitle(7,
		Hold{Request: 10, Pickup: 1, Stage: Waiting, Book: 100, LastSeen: 9},
		Hold{Request: 11, Pickup: 2, Stage: Suspended, Book: 100, LastSeen: 9},
	), []FreeCopy{{100, 8, 1}}))
	wantHolds(t, router, 7, Hold{Request: 10, Pickup: 1}, Hold{Request: 11, Pickup: 2, Stage: Suspended})
}

func TestAStartWithNoWorkIsANewRouter(t *testing.T) {
	if !bytes.Equal(save(t, started(t)(Start(van, 2, nil, nil))), save(t, newRouter(t))) {
		t.Fatal("the snapshots differ")
	}
}

func TestBadStartsAreRefused(t *testing.T) {
	with := func(request Request, stage Stage, lastSeen Branch) Hold {
		return Hold{Request: request, Pickup: 3, Stage: stage, Book: 100, LastSeen: lastSeen}
	}

	startRefused(t, ErrEmptyRoute)(Start(nil, 2, nil, nil))
	startRefused(t, ErrRepeatedBranch)(Start([]Branch{1, 2, 1}, 2, nil, nil))
	startRefused(t, ErrBadMaxPasses)(Start(van, -1, nil, nil))
	startRefused(t, ErrBadMaxPasses)(Start(van, 1<<56+1, nil, nil))
	startRefused(t, ErrUnknownBranch)(Start(van, 2, nil, []FreeCopy{{100, 7, 9}}))
	startRefused(t, ErrUnknownBranch)(Start(van, 2, ofTitle(7, Hold{Request: 10, Pickup: 9}), nil))
	startRefused(t, ErrUnknownBranch)(Start(van, 2, ofTitle(7, with(10, Traveling, 9)), nil))
	startRefused(t, ErrDuplicateRequest)(Start(van, 2, []OpenRequest{{7, with(10, Waiting, 0)}, {8, with(10, Waiting, 0)}}, nil))
	startRefused(t, ErrDuplicateBook)(Start(van, 2, ofTitle(7, with(10, Ready, 3)), []FreeCopy{{100, 8, 3}}))
	startRefused(t, ErrDuplicateBook)(Start(van, 2, ofTitle(7, with(10, Pulling, 1), with(11, Pulling, 1)), nil))
	startRefused(t, ErrDuplicateBook)(Start(van, 2, nil, []FreeCopy{{100, 7, 1}, {100, 7, 1}}))
	for _, passes := range []int{3, -1, math.MaxInt, math.MinInt} {
		startRefused(t, ErrBadPasses)(Start(van, 2, ofTitle(7, Hold{Request: 10, Pickup: 3, Passes: passes}), nil))
	}
	startRefused(t, ErrUnknownStage)(Start(van, 2, ofTitle(7, with(10, PullingFromHoldShelf+1, 3)), nil))
	startRefused(t, ErrReadyElsewhere)(Start(van, 2, ofTitle(7, with(10, Ready, 2)), nil))
	startRefused(t, ErrBadDay)(Start(van, 2, ofTitle(7, Hold{Request: 10, Pickup: 3, Stage: Ready, Book: 100, LastSeen: 3, Day: -1}), nil))
	startRefused(t, ErrBadDay)(Start(van, 2, ofTitle(7, Hold{Request: 10, Pickup: 3, Stage: Suspended, Until: -1}), nil))
}
