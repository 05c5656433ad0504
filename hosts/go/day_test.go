package holdrouter_test

import (
	"bytes"
	"math"
	"testing"

	. "holdrouter"
)

func TestAnUncollectedHoldExpires(t *testing.T) {
	router := newRouter(t)
	beginDay(t, router, 1, nil)
	gives(t)(router.Request(10, 7, 3))
	gives(t, "set aside copy 100 at branch 3 (request 10)")(router.Scan(100, 7, 3, nil))
	gives(t)(router.Request(11, 7, 2))
	beginDay(t, router, 5, nil)
	gives(t, "set aside copy 100 at branch 3 (request 10)")(router.Scan(100, 7, 3, nil))
	beginDay(t, router, 7, nil)
	wantJobs(t, router, 3, "set aside copy 100 at branch 3 (request 10), title 7, day 1")
	beginDay(t, router, 8, []Request{10},
		"release copy 100, last seen at branch 3 (request 10)",
		"pull copy 100 at branch 3",
	)
	wantJobs(t, router, 3, "pull copy 100 at branch 3, title 7, day 8")
	wantHolds(t, router, 7, Hold{Request: 11, Pickup: 2, Stage: Waiting})
	gives(t, "ship copy 100 to branch 2 (request 11)")(router.Scan(100, 7, 3, nil))
	wantJobs(t, router, 3)
	wantJobs(t, router, 2, "ship copy 100 to branch 2 (request 11), title 7, day 8")

	// It's closed, so its number is free again.
	refused(t, ErrUnknownRequest)(router.Cancel(10))
	gives(t)(router.Request(10, 8, 1))
}

func TestACopyThatStraysGetsTheWholeAllowanceAgain(t *testing.T) {
	router := newRouter(t)
	beginDay(t, router, 1, nil)
	gives(t)(router.Request(10, 7, 3))
	gives(t, "set aside copy 100 at branch 3 (request 10)")(router.Scan(100, 7, 3, nil))
	beginDay(t, router, 6, nil)
	gives(t,
		"release copy 100, last seen at branch 3 (request 10)",
		"ship copy 100 to branch 3 (request 10)",
	)(router.Scan(100, 7, 2, nil))
	beginDay(t, router, 8, nil)
	gives(t, "set aside copy 100 at branch 3 (request 10)")(router.Scan(100, 7, 3, nil))
	beginDay(t, router, 14, nil)
	beginDay(t, router, 15, []Request{10},
		"release copy 100, last seen at branch 3 (request 10)",
		"pull copy 100 at branch 3",
	)
}

func TestAnOverduePullIsReplacedByAFreeCopy(t *testing.T) {
	router := newRouter(t)
	beginDay(t, router, 1, nil)
	gives(t, "shelve copy 100 at branch 2")(router.Scan(100, 7, 2, nil))
	gives(t, "pull copy 100 at branch 2 (request 10)")(router.Request(10, 7, 3))
	beginDay(t, router, 2, nil)
	wantHolds(t, router, 7, Hold{Request: 10, Pickup: 3, Stage: Pulling, Book: 100, LastSeen: 2, Day: 1})
	gives(t, "shelve copy 101 at branch 4")(router.Scan(101, 7, 4, nil))
	beginDay(t, router, 3, nil,
		"release copy 100, last seen at branch 2 (request 10)",
		"search for copy 100 at branch 2",
		"pull copy 101 at branch 4 (request 10)",
	)
	gives(t)(router.Request(11, 7, 2))
	gives(t, "set aside copy 100 at branch 2 (request 11)")(router.Scan(100, 7, 2, nil))
	wantJobs(t, router, 2, "set aside copy 100 at branch 2 (request 11), title 7, day 3")
}

// ignoredUntilDay3 returns a router whose only copy was never pulled for request 10, and whose
// requests 11 to 14 are waiting at branch 2.
func ignoredUntilDay3(t *testing.T) *Router {
	router := newRouter(t)
	beginDay(t, router, 1, nil)
	gives(t, "shelve copy 100 at branch 1")(router.Scan(100, 7, 1, nil))
	gives(t, "pull copy 100 at branch 1 (request 10)")(router.Request(10, 7, 3))
	holds := []Hold{{Request: 10, Pickup: 3, Stage: Waiting}}
	for request := Request(11); request <= 14; request++ {
		gives(t)(router.Request(request, 7, 2))
		holds = append(holds, Hold{Request: request, Pickup: 2, Stage: Waiting})
	}
	beginDay(t, router, 2, nil)
	beginDay(t, router, 3, nil,
		"release copy 100, last seen at branch 1 (request 10)",
		"search for copy 100 at branch 1",
	)
	wantHolds(t, router, 7, holds...)
	return router
}

func TestAReaderWhosePullIsIgnoredGetsTheNextReturn(t *testing.T) {
	gives(t, "ship copy 101 to branch 3 (request 10)")(ignoredUntilDay3(t).Scan(101, 7, 4, nil))
}

func TestAReaderWhosePullIsIgnoredIsOnlyPassedOverUpToTheLimit(t *testing.T) {
	router := ignoredUntilDay3(t)
	gives(t, "set aside copy 101 at branch 2 (request 11)")(router.Scan(101, 7, 2, nil))
	gives(t, "set aside copy 102 at branch 2 (request 12)")(router.Scan(102, 7, 2, nil))
	wantHolds(t, router, 7,
		Hold{Request: 10, Pickup: 3, Stage: Waiting, Passes: 2},
		Hold{Request: 11, Pickup: 2, Stage: Ready, Book: 101, LastSeen: 2, Day: 3},
		Hold{Request: 12, Pickup: 2, Stage: Ready, Book: 102, LastSeen: 2, Day: 3},
		Hold{Request: 13, Pickup: 2, Stage: Waiting},
		Hold{Request: 14, Pickup: 2, Stage: Waiting},
	)
	gives(t, "ship copy 103 to branch 3 (request 10)")(router.Scan(103, 7, 2, nil))
	gives(t, "ship copy 100 to branch 2 (request 13)")(router.Scan(100, 7, 1, nil))
}

func TestAnOverdueShipmentIsSearchedForWhereItWasLastSeen(t *testing.T) {
	router := newRouter(t)
	beginDay(t, router, 1, nil)
	gives(t)(router.Request(10, 7, 3))
	gives(t, "ship copy 100 to branch 3 (request 10)")(router.Scan(100, 7, 1, nil))
	gives(t)(router.Request(11, 7, 4))
	beginDay(t, router, 3, nil)
	gives(t, "ship copy 100 to branch 3 (request 10)")(router.Scan(100, 7, 2, nil))
	beginDay(t, router, 4, nil)
	beginDay(t, router, 5, nil,
		"release copy 100, last seen at branch 2 (request 10)",
		"search for copy 100 at branch 2",
	)
	wantHolds(t, router, 7, Hold{Request: 10, Pickup: 3}, Hold{Request: 11, Pickup: 4})
	wantJobs(t, router, 3)
	wantJobs(t, router, 2, "search for copy 100 at branch 2, title 7, day 5")
	gives(t)(router.RemoveBook(100))
	wantJobs(t, router, 2)
}

func TestADayHandlesRequestsInTurnAndReleasesFirst(t *testing.T) {
	router := started(t)(Start(van, 2, []OpenRequest{
		{7, Hold{Request: 10, Pickup: 1, Stage: Suspended, Until: 20}},
		{7, Hold{Request: 11, Pickup: 2, Stage: Pulling, Book: 100, LastSeen: 1, Day: 18}},
		{7, Hold{Request: 12, Pickup: 3, Stage: Traveling, Book: 101, LastSeen: 4, Day: 16}},
		{6, Hold{Request: 30, Pickup: 4, Stage: Ready, Book: 300, LastSeen: 4, Day: 13}},
	}, []FreeCopy{{102, 7, 3}}))
	beginDay(t, router, 19, nil)
	beginDay(t, router, 20, []Request{30},
		"release copy 300, last seen at branch 4 (request 30)",
		"release copy 100, last seen at branch 1 (request 11)",
		"release copy 101, last seen at branch 4 (request 12)",
		"pull copy 300 at branch 4",
		"pull copy 102 at branch 3 (request 10)",
		"search for copy 100 at branch 1",
		"search for copy 101 at branch 4",
	)
	wantHolds(t, router, 7,
		Hold{Request: 10, Pickup: 1, Stage: Pulling, Book: 102, LastSeen: 3, Day: 20},
		Hold{Request: 11, Pickup: 2, Stage: Waiting},
		Hold{Request: 12, Pickup: 3, Stage: Waiting},
	)
	beginDay(t, router, 20, nil)
}

func TestTheSameDayIsReportedAgainWithShorterAllowances(t *testing.T) {
	router := newRouter(t)
	beginDay(t, router, 1, nil)
	gives(t)(router.Request(10, 7, 3))
	gives(t, "set aside copy 100 at branch 3 (request 10)")(router.Scan(100, 7, 3, nil))
	gives(t)(router.Request(11, 7, 4))
	gives(t, "ship copy 101 to branch 4 (request 11)")(router.Scan(101, 7, 1, nil))
	gives(t)(router.Request(12, 7, 2))
	beginDay(t, router, 4, nil)
	gives(t)(router.SuspendUntil(12, 4))
	gives(t, "shelve copy 102 at branch 1")(router.Scan(102, 7, 1, nil))

	shorter := Allowances{Pull: 2, Van: 3, HoldShelf: 3}
	dayGives(t, []Request{10},
		"release copy 100, last seen at branch 3 (request 10)",
		"release copy 101, last seen at branch 1 (request 11)",
		"pull copy 100 at branch 3",
		"search for copy 101 at branch 1",
		"pull copy 102 at branch 1 (request 11)",
	)(router.BeginDay(4, shorter))
	wantHolds(t, router, 7,
		Hold{Request: 11, Pickup: 4, Stage: Pulling, Book: 102, LastSeen: 1, Day: 4},
		Hold{Request: 12, Pickup: 2, Stage: Waiting},
	)
	dayGives(t, nil)(router.BeginDay(4, shorter))
}

func TestAStartedJobKeepsADayThatHasYetToCome(t *testing.T) {
	ready := Hold{Request: 10, Pickup: 3, Stage: Ready, Book: 100, LastSeen: 3, Day: 20}
	router := started(t)(Start(van, 2, ofTitle(7, ready), nil))
	beginDay(t, router, 10, nil)
	wantJobs(t, router, 3, "set aside copy 100 at branch 3 (request 10), title 7, day 20")
	beginDay(t, router, 24, nil)
	beginDay(t, router, 26, nil)
	beginDay(t, router, 27, []Request{10},
		"release copy 100, last seen at branch 3 (request 10)",
		"pull copy 100 at branch 3",
	)
}

func TestJobsWithNoRequestStayListed(t *testing.T) {
	router, home := newRouter(t), Branch(3)
	beginDay(t, router, 1, nil)
	gives(t)(router.Request(10, 7, 3))
	gives(t, "ship copy 100 to branch 3 (request 10)")(router.Scan(100, 7, 1, nil))
	beginDay(t, router, 2, nil)
	gives(t,
		"release copy 100, last seen at branch 1 (request 10)",
		"set aside copy 101 at branch 3 (request 10)",
	)(router.Scan(101, 7, 3, nil))
	gives(t, "ship copy 102 to branch 3")(router.Scan(102, 7, 1, &home))
	released, homeward := "ship copy 100 to branch 3, title 7, day 1", "ship copy 102 to branch 3, title 7, day 2"
	wantJobs(t, router, 3, released, "set aside copy 101 at branch 3 (request 10), title 7, day 2", homeward)
	gives(t, "release copy 101, last seen at branch 3 (request 10)")(router.Fill(10, 101))
	for _, day := range []Day{16, 30, 44, 50} {
		beginDay(t, router, day, nil)
	}

	router = load(t, save(t, router))
	wantJobs(t, router, 3, released, homeward)
	dayRefused(t, ErrEarlierDay)(router.BeginDay(49, allowances))
	gives(t, "shelve copy 100 at branch 4")(router.Scan(100, 7, 4, nil))
	wantJobs(t, router, 3, homeward)

	// A scan on the way repeats the shipment, unless the copy has another home.
	gives(t, "ship copy 102 to branch 3")(router.Scan(102, 7, 2, &home))
	wantJobs(t, router, 3, homeward)
	home = 4
	gives(t, "ship copy 102 to branch 4")(router.Scan(102, 7, 2, &home))
	wantJobs(t, router, 3)
	wantJobs(t, router, 4, "ship copy 102 to branch 4, title 7, day 50")
}

func TestBadDaysAreRefusedAndChangeNothing(t *testing.T) {
	router := readyOnDay5(t)
	before := save(t, router)
	dayRefused(t, ErrEarlierDay)(router.BeginDay(4, allowances))
	dayRefused(t, ErrDistantDay)(router.BeginDay(20, allowances))
	dayRefused(t, ErrBadDay)(router.BeginDay(math.MinInt64, allowances))
	for _, bad := range []Allowances{{0, 4, 7}, {2, 0, 7}, {2, 4, 0}, {2, 4, math.MinInt64}} {
		dayRefused(t, ErrBadAllowance)(router.BeginDay(6, bad))
	}
	refused(t, ErrBadDay)(router.SuspendUntil(10, -1))
	refused(t, ErrUnknownBranch)(router.Jobs(9))
	if !bytes.Equal(save(t, router), before) {
		t.Fatal("a refused call changed the router")
	}
	dayRefused(t, ErrBadDay)(newRouter(t).BeginDay(0, allowances))
}

func TestTheLargestDaysAndAllowancesDoNotOverflow(t *testing.T) {
	// Only a started router can have a job that's this much older than its day.
	older := started(t)(Start(van, 2, ofTitle(7, Hold{Request: 10, Pickup: 3, Stage: Ready, Book: 100, LastSeen: 3, Day: 5}), nil))
	for day, router := range map[Day]*Router{6: readyOnDay5(t), math.MaxInt64: older} {
		orders, expired, err := router.BeginDay(day, Allowances{math.MaxInt64, math.MaxInt64, math.MaxInt64})
		if orders != nil || expired != nil || err != nil {
			t.Fatalf("day %d gave %v, %v and error %v", day, orders, expired, err)
		}
	}
	beginDay(t, older, math.MaxInt64, []Request{10},
		"release copy 100, last seen at branch 3 (request 10)",
		"pull copy 100 at branch 3",
	)
}

func TestAMistypedDayIsRefused(t *testing.T) {
	first := newRouter(t)
	beginDay(t, first, 100, nil)
	gives(t)(first.Request(10, 7, 3))
	gives(t, "set aside copy 100 at branch 3 (request 10)")(first.Scan(100, 7, 3, nil))
	for _, router := range []*Router{first, load(t, save(t, first))} {
		dayRefused(t, ErrDistantDay)(router.BeginDay(1001, allowances))
		dayRefused(t, ErrDistantDay)(router.BeginDay(115, allowances))
		wantHolds(t, router, 7, Hold{Request: 10, Pickup: 3, Stage: Ready, Book: 100, LastSeen: 3, Day: 100})
		beginDay(t, router, 101, nil)
		beginDay(t, router, 115, []Request{10},
			"release copy 100, last seen at branch 3 (request 10)",
			"pull copy 100 at branch 3",
		)
		dayRefused(t, ErrDistantDay)(router.BeginDay(math.MaxInt64, allowances))
	}
}

func TestANewOrStartedRouterTakesAnyFirstDay(t *testing.T) {
	for _, router := range []*Router{newRouter(t), started(t)(Start(van, 2, ofTitle(7, Hold{Request: 10, Pickup: 3}), nil))} {
		beginDay(t, router, math.MaxInt64, nil)
		beginDay(t, router, math.MaxInt64, nil)
	}
}
