package holdrouter_test

import (
	"bytes"
	"errors"
	"math"
	"testing"

	. "holdrouter"
)

var van = []Branch{1, 2, 3, 4}

func ofTitle(title Title, holds ...Hold) []OpenRequest {
	var requests []OpenRequest
	for _, hold := range holds {
		requests = append(requests, OpenRequest{Title: title, Hold: hold})
	}
	return requests
}

// start starts a router with a limit of 2, and checks its first orders.
func start(t *testing.T, route []Branch, requests []OpenRequest, free []FreeCopy, want ...string) *Router {
	t.Helper()
	router, orders, err := Start(route, 2, requests, free)
	gives(t, want...)(orders, err)
	t.Cleanup(router.Close)
	return router
}

func save(t *testing.T, router *Router) []byte {
	t.Helper()
	snapshot, err := router.Save()
	if err != nil {
		t.Fatal(err)
	}
	return snapshot
}

func TestACopyOnTheHoldShelfStaysWithItsReader(t *testing.T) {
	holds := []Hold{
		{Request: 10, Pickup: 3, Stage: Waiting, Passes: 1},
		{Request: 11, Pickup: 3, Stage: Ready, Book: 100, LastSeen: 3},
	}
	router := start(t, van, ofTitle(7, holds...), nil)
	wantHolds(t, router, 7, holds...)
	gives(t, "set aside copy 100 at branch 3 (request 11)")(router.Scan(100, 7, 3, nil))
	wantHolds(t, router, 7, holds...)
	gives(t,
		"release copy 100, last seen at branch 3 (request 11)",
		"pull copy 100 at branch 3",
	)(router.Cancel(11))
}

func TestTheFirstPullsKeepToTheLimit(t *testing.T) {
	local, free := Hold{Request: 11, Pickup: 3}, []FreeCopy{{100, 7, 3}}
	start(t, van, ofTitle(7, Hold{Request: 10, Pickup: 1, Passes: 2}, local), free,
		"pull copy 100 at branch 3 (request 10)")
	router := start(t, van, ofTitle(7, Hold{Request: 10, Pickup: 1, Passes: 1}, local), free,
		"pull copy 100 at branch 3 (request 11)")
	wantHolds(t, router, 7,
		Hold{Request: 10, Pickup: 1, Stage: Waiting, Passes: 2},
		Hold{Request: 11, Pickup: 3, Stage: Pulling, Book: 100, LastSeen: 3},
	)
}

func TestAStartedRouterCarriesOnAndMovesToANewRoute(t *testing.T) {
	router := start(t, van, ofTitle(7,
		Hold{Request: 10, Pickup: 2, Stage: Suspended, Passes: 1},
		Hold{Request: 11, Pickup: 3, Stage: Traveling, Book: 100, LastSeen: 1},
		Hold{Request: 12, Pickup: 4, Stage: Pulling, Book: 101, LastSeen: 1},
	), []FreeCopy{{102, 7, 3}})
	refused(t, ErrWrongTitle)(router.Scan(101, 8, 1, nil))
	refused(t, ErrWrongTitle)(router.Scan(102, 8, 1, nil))
	refused(t, ErrDuplicateRequest)(router.Request(12, 7, 1))
	gives(t, "pull copy 102 at branch 3 (request 10)")(router.Resume(10))
	gives(t,
		"release copy 100, last seen at branch 1 (request 11)",
		"set aside copy 103 at branch 3 (request 11)",
	)(router.Scan(103, 7, 3, nil))

	holds, err := router.Holds(7)
	if err != nil || len(holds) != 3 {
		t.Fatalf("%d holds, and error %v", len(holds), err)
	}
	moved := start(t, []Branch{1, 2, 5, 3, 4}, ofTitle(7, holds...), nil)
	restored, err := Load(save(t, moved))
	if err != nil {
		t.Fatal(err)
	}
	defer restored.Close()
	for _, router := range []*Router{moved, restored} {
		wantHolds(t, router, 7, holds...)
		gives(t)(router.Request(13, 7, 5))
		wantHolds(t, router, 7, append(holds, Hold{Request: 13, Pickup: 5})...)
	}
}

// startWithJobs is like start, for work that has jobs with no request and needs no first pulls.
func startWithJobs(t *testing.T, route []Branch, requests []OpenRequest, jobs ...Job) *Router {
	t.Helper()
	router, orders, err := Start(route, 2, requests, nil, jobs...)
	gives(t)(orders, err)
	t.Cleanup(router.Close)
	return router
}

func TestAMoveKeepsTheJobsWithNoRequest(t *testing.T) {
	old, home := newRouter(t), Branch(2)
	beginDay(t, old, 1, nil)
	gives(t)(old.Request(10, 7, 3))
	gives(t)(old.Request(11, 7, 3))
	gives(t, "set aside copy 100 at branch 3 (request 10)")(old.Scan(100, 7, 3, nil))
	beginDay(t, old, 8, []Request{10},
		"release copy 100, last seen at branch 3 (request 10)",
		"pull copy 100 at branch 3",
	)
	gives(t, "ship copy 200 to branch 2")(old.Scan(200, 8, 1, &home))

	holds, err := old.Holds(7)
	if err != nil {
		t.Fatal(err)
	}
	jobs := []Job{{Order: Order{Action: Search, Book: 300, Branch: 4}, Title: 7}}
	for _, branch := range van {
		listed, err := old.Jobs(branch)
		if err != nil {
			t.Fatal(err)
		}
		jobs = append(jobs, listed...)
	}
	moved := startWithJobs(t, []Branch{1, 2, 3, 4, 5}, ofTitle(7, holds...), jobs...)
	for _, router := range []*Router{moved, load(t, save(t, moved))} {
		wantHolds(t, router, 7, Hold{Request: 11, Pickup: 3, Stage: Waiting})
		beginDay(t, router, 9, nil)
		wantJobs(t, router, 3, "pull copy 100 at branch 3, title 7, day 8")
		wantJobs(t, router, 2, "ship copy 200 to branch 2, title 8, day 8")
		wantJobs(t, router, 4, "search for copy 300 at branch 4, title 7, day 9")
		refused(t, ErrWrongTitle)(router.Scan(200, 7, 2, nil))
		gives(t, "set aside copy 100 at branch 3 (request 11)")(router.Scan(100, 7, 3, nil))
	}
}

func TestAStartListsAPullFromTheHoldShelfLikeAnyPullWithNoRequest(t *testing.T) {
	router := startWithJobs(t, van, nil, Job{Order{Action: PullFromHoldShelf, Book: 100, Branch: 3}, 7, 5})
	wantJobs(t, router, 3, "pull copy 100 at branch 3, title 7, day 5")
}

func TestBadJobsAreRefused(t *testing.T) {
	refuses := func(want error, requests []OpenRequest, free []FreeCopy, jobs ...Job) {
		t.Helper()
		if router, orders, err := Start(van, 2, requests, free, jobs...); router != nil || orders != nil || !errors.Is(err, want) {
			t.Errorf("got %v, %v and error %v, want %v", router, orders, err, want)
		}
	}
	job := func(action Action, branch Branch, day Day) Job {
		return Job{Order{Action: action, Book: 100, Branch: branch}, 7, day}
	}
	search := job(Search, 1, 5)
	wantJobs(t, startWithJobs(t, van, nil, search), 1, "search for copy 100 at branch 1, title 7, day 5")

	for _, request := range []Request{10, 0} {
		refuses(ErrBadJob, nil, nil, Job{Order{Search, 100, 1, request, true}, 7, 5})
	}
	for _, action := range []Action{Shelve, SetAside, Release, PullFromHoldShelf + 1, math.MaxUint8} {
		refuses(ErrBadJob, nil, nil, job(action, 1, 5))
	}
	refuses(ErrUnknownBranch, nil, nil, job(Search, 9, 5))
	refuses(ErrBadDay, nil, nil, job(Search, 1, -1))
	refuses(ErrDuplicateBook, nil, nil, search, search)
	refuses(ErrDuplicateBook, nil, nil, search, job(Ship, 2, 5))
	refuses(ErrDuplicateBook, nil, []FreeCopy{{100, 8, 1}}, search)
	refuses(ErrDuplicateBook, ofTitle(7, Hold{Request: 10, Pickup: 3, Stage: Pulling, Book: 100, LastSeen: 1}), nil, search)
}

func TestTheFirstPullsComeTitleByTitle(t *testing.T) {
	start(t, van,
		[]OpenRequest{{8, Hold{Request: 20, Pickup: 1}}, {7, Hold{Request: 10, Pickup: 1}}},
		[]FreeCopy{{200, 8, 2}, {100, 7, 2}, {101, 7, 4}},
		"pull copy 101 at branch 4 (request 10)",
		"pull copy 200 at branch 2 (request 20)",
	)
}

func TestTheCopyOfAWaitingOrSuspendedRequestIsIgnored(t *testing.T) {
	router := start(t, van, ofTitle(7,
		Hold{Request: 10, Pickup: 1, Stage: Waiting, Book: 100, LastSeen: 9},
		Hold{Request: 11, Pickup: 2, Stage: Suspended, Book: 100, LastSeen: 9},
	), []FreeCopy{{100, 8, 1}})
	wantHolds(t, router, 7, Hold{Request: 10, Pickup: 1}, Hold{Request: 11, Pickup: 2, Stage: Suspended})
}

func TestAStartWithNoWorkIsANewRouter(t *testing.T) {
	if !bytes.Equal(save(t, start(t, van, nil, nil)), save(t, newRouter(t))) {
		t.Fatal("the snapshots differ")
	}
}

func TestBadStartsAreRefused(t *testing.T) {
	refuses := func(want error, route []Branch, maxPasses int, requests []OpenRequest, free ...FreeCopy) {
		t.Helper()
		if router, orders, err := Start(route, maxPasses, requests, free); router != nil || orders != nil || !errors.Is(err, want) {
			t.Errorf("got %v, %v and error %v, want %v", router, orders, err, want)
		}
	}
	with := func(request Request, stage Stage, lastSeen Branch) Hold {
		return Hold{Request: request, Pickup: 3, Stage: stage, Book: 100, LastSeen: lastSeen}
	}

	refuses(ErrEmptyRoute, nil, 2, nil)
	refuses(ErrRepeatedBranch, []Branch{1, 2, 1}, 2, nil)
	refuses(ErrBadMaxPasses, van, -1, nil)
	refuses(ErrBadMaxPasses, van, 1<<56+1, nil)
	refuses(ErrUnknownBranch, van, 2, nil, FreeCopy{100, 7, 9})
	refuses(ErrUnknownBranch, van, 2, ofTitle(7, Hold{Request: 10, Pickup: 9}))
	refuses(ErrUnknownBranch, van, 2, ofTitle(7, with(10, Traveling, 9)))
	refuses(ErrDuplicateRequest, van, 2, []OpenRequest{{7, with(10, Waiting, 0)}, {8, with(10, Waiting, 0)}})
	refuses(ErrDuplicateBook, van, 2, ofTitle(7, with(10, Ready, 3)), FreeCopy{100, 8, 3})
	refuses(ErrDuplicateBook, van, 2, ofTitle(7, with(10, Pulling, 1), with(11, Pulling, 1)))
	refuses(ErrDuplicateBook, van, 2, nil, FreeCopy{100, 7, 1}, FreeCopy{100, 7, 1})
	for _, passes := range []int{3, -1, math.MaxInt, math.MinInt} {
		refuses(ErrBadPasses, van, 2, ofTitle(7, Hold{Request: 10, Pickup: 3, Passes: passes}))
	}
	refuses(ErrUnknownStage, van, 2, ofTitle(7, with(10, PullingFromHoldShelf+1, 3)))
	refuses(ErrReadyElsewhere, van, 2, ofTitle(7, with(10, Ready, 2)))
	refuses(ErrBadDay, van, 2, ofTitle(7, Hold{Request: 10, Pickup: 3, Stage: Ready, Book: 100, LastSeen: 3, Day: -1}))
	refuses(ErrBadDay, van, 2, ofTitle(7, Hold{Request: 10, Pickup: 3, Stage: Suspended, Until: -1}))
}
