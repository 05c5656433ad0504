package holdrouter_test

import (
	"bytes"
	"testing"

	. "holdrouter"
)

func TestAReaderWhoChangesBranchKeepsTheirPlaceAndPasses(t *testing.T) {
	router := newRouter(t)
	gives(t)(router.Request(10, 7, 3))
	gives(t)(router.Request(11, 7, 2))
	gives(t)(router.Request(12, 7, 4))
	gives(t, "set aside copy 100 at branch 4 (request 12)")(router.Scan(100, 7, 4, nil))
	gives(t)(router.ChangePickup(10, 1))
	wantHolds(t, router, 7,
		Hold{Request: 10, Pickup: 1, Stage: Waiting, Passes: 1},
		Hold{Request: 11, Pickup: 2, Stage: Waiting, Passes: 1},
		Hold{Request: 12, Pickup: 4, Stage: Ready, Book: 100, LastSeen: 4},
	)
	gives(t, "ship copy 101 to branch 1 (request 10)")(router.Scan(101, 7, 3, nil))
}

func TestAReaderIsLocalToTheLastBranchThatTheyNamed(t *testing.T) {
	router := newRouter(t)
	gives(t)(router.Request(10, 7, 3))
	gives(t)(router.Request(11, 7, 2))
	gives(t)(router.ChangePickup(11, 1))
	gives(t)(router.ChangePickup(11, 4))
	gives(t, "set aside copy 100 at branch 4 (request 11)")(router.Scan(100, 7, 4, nil))
	wantHolds(t, router, 7,
		Hold{Request: 10, Pickup: 3, Stage: Waiting, Passes: 1},
		Hold{Request: 11, Pickup: 4, Stage: Ready, Book: 100, LastSeen: 4},
	)
}

func TestAPullStandsEvenIfTheNewBranchHasAFreeCopy(t *testing.T) {
	router := newRouter(t)
	beginDay(t, router, 1, nil)
	gives(t, "shelve copy 100 at branch 2")(router.Scan(100, 7, 2, nil))
	gives(t, "shelve copy 101 at branch 4")(router.Scan(101, 7, 4, nil))
	gives(t, "pull copy 100 at branch 2 (request 10)")(router.Request(10, 7, 3))
	beginDay(t, router, 2, nil)
	gives(t)(router.ChangePickup(10, 4))
	wantJobs(t, router, 2, "pull copy 100 at branch 2 (request 10), title 7, day 1")
	gives(t, "ship copy 100 to branch 4 (request 10)")(router.Scan(100, 7, 2, nil))
}

// shippedOnDay1 returns a router that has just shipped copy 100 from branch 1 to 3, for request 10.
func shippedOnDay1(t *testing.T) *Router {
	router := newRouter(t)
	beginDay(t, router, 1, nil)
	gives(t)(router.Request(10, 7, 3))
	gives(t, "ship copy 100 to branch 3 (request 10)")(router.Scan(100, 7, 1, nil))
	return router
}

func TestAShipmentMovesToTheNewBranchWithANewDay(t *testing.T) {
	router := shippedOnDay1(t)
	beginDay(t, router, 4, nil)
	gives(t)(router.ChangePickup(10, 2))
	wantJobs(t, router, 3)
	wantJobs(t, router, 2, "ship copy 100 to branch 2 (request 10), title 7, day 4")
	beginDay(t, router, 5, nil)
	gives(t, "ship copy 100 to branch 2 (request 10)")(router.Scan(100, 7, 3, nil))
	wantJobs(t, router, 2, "ship copy 100 to branch 2 (request 10), title 7, day 4")
	gives(t, "set aside copy 100 at branch 2 (request 10)")(router.Scan(100, 7, 2, nil))
}

func TestNamingTheSameBranchDoesNotPutOffASearch(t *testing.T) {
	router := shippedOnDay1(t)
	beginDay(t, router, 4, nil)
	gives(t)(router.ChangePickup(10, 3))
	wantJobs(t, router, 3, "ship copy 100 to branch 3 (request 10), title 7, day 1")
	beginDay(t, router, 5, nil,
		"release copy 100, last seen at branch 1 (request 10)",
		"search for copy 100 at branch 1",
	)
}

func TestAReturnAtTheNewBranchReplacesATravelingCopy(t *testing.T) {
	router := shippedOnDay1(t)
	gives(t)(router.ChangePickup(10, 2))
	gives(t,
		"release copy 100, last seen at branch 1 (request 10)",
		"set aside copy 101 at branch 2 (request 10)",
	)(router.Scan(101, 7, 2, nil))
	wantJobs(t, router, 2,
		"ship copy 100 to branch 2, title 7, day 1",
		"set aside copy 101 at branch 2 (request 10), title 7, day 1",
	)
	wantJobs(t, router, 3)
}

func TestASuspendedReaderChangesBranch(t *testing.T) {
	router := newRouter(t)
	beginDay(t, router, 1, nil)
	gives(t)(router.Request(10, 7, 3))
	gives(t)(router.SuspendUntil(10, 9))
	gives(t, "shelve copy 100 at branch 4")(router.Scan(100, 7, 4, nil))
	gives(t, "shelve copy 101 at branch 2")(router.Scan(101, 7, 2, nil))
	gives(t)(router.ChangePickup(10, 1))
	router = load(t, save(t, router))
	wantHolds(t, router, 7, Hold{Request: 10, Pickup: 1, Stage: Suspended, Until: 9})
	beginDay(t, router, 9, nil, "pull copy 100 at branch 4 (request 10)")
}

func TestBadChangesOfBranchAreRefused(t *testing.T) {
	router := newRouter(t)
	gives(t)(router.Request(10, 7, 3))
	refused(t, ErrUnknownBranch)(router.ChangePickup(10, 9))
	refused(t, ErrUnknownRequest)(router.ChangePickup(99, 2))
	wantHolds(t, router, 7, Hold{Request: 10, Pickup: 3, Stage: Waiting})
	gives(t)(router.Cancel(10))
	refused(t, ErrUnknownRequest)(router.ChangePickup(10, 2))
}

func TestACopyOnTheVanIsNotReadyWhereItWasLastSeen(t *testing.T) {
	router := shippedOnDay1(t)
	gives(t)(router.ChangePickup(10, 1))
	wantHolds(t, router, 7, Hold{Request: 10, Pickup: 1, Stage: Traveling, Book: 100, LastSeen: 1, Day: 1})
	gives(t, "set aside copy 100 at branch 1 (request 10)")(router.Scan(100, 7, 1, nil))
}

func TestNamingTheSameBranchKeepsANotice(t *testing.T) {
	router := readyOnDay5(t)
	beginDay(t, router, 11, nil)
	before := save(t, router)
	gives(t)(router.ChangePickup(10, 3))
	if !bytes.Equal(save(t, router), before) {
		t.Fatal("the router changed")
	}
}

// changedOnDay3 returns routers whose request 10 has just changed from branch 3 to 1, with copy 100
// on the hold shelf. One took that report, one is from its snapshot, and one is from its queue.
func changedOnDay3(t *testing.T) []*Router {
	router := newRouter(t)
	beginDay(t, router, 1, nil)
	gives(t)(router.Request(10, 7, 3))
	gives(t, "set aside copy 100 at branch 3 (request 10)")(router.Scan(100, 7, 3, nil))
	beginDay(t, router, 3, nil)
	gives(t,
		"release copy 100, last seen at branch 3 (request 10)",
		"pull copy 100 from the hold shelf at branch 3 (request 10)",
	)(router.ChangePickup(10, 1))

	hold := Hold{Request: 10, Pickup: 1, Stage: PullingFromHoldShelf, Book: 100, LastSeen: 3, Day: 3}
	routers := []*Router{router, load(t, save(t, router)), started(t)(Start(van, 2, ofTitle(7, hold), nil))}
	for _, router := range routers {
		wantHolds(t, router, 7, hold)
		wantJobs(t, router, 3, "pull copy 100 from the hold shelf at branch 3 (request 10), title 7, day 3")
		wantJobs(t, router, 1)
		beginDay(t, router, 4, nil)
	}
	return routers
}

func TestACopyOnTheHoldShelfFollowsItsReader(t *testing.T) {
	for _, router := range changedOnDay3(t) {
		gives(t)(router.ChangePickup(10, 2))
		wantJobs(t, router, 3, "pull copy 100 from the hold shelf at branch 3 (request 10), title 7, day 3")
		gives(t, "ship copy 100 to branch 2 (request 10)")(router.Scan(100, 7, 3, nil))
		wantJobs(t, router, 2, "ship copy 100 to branch 2 (request 10), title 7, day 4")
		wantJobs(t, router, 3)
		gives(t, "set aside copy 100 at branch 2 (request 10)")(router.Scan(100, 7, 2, nil))

		// It gets the whole allowance again.
		beginDay(t, router, 10, nil)
		beginDay(t, router, 11, []Request{10},
			"release copy 100, last seen at branch 2 (request 10)",
			"pull copy 100 at branch 2",
		)
	}
}

func TestChangingBackOnlyRestoresANoticeAfterAScan(t *testing.T) {
	for _, router := range changedOnDay3(t) {
		gives(t)(router.ChangePickup(10, 3))
		wantJobs(t, router, 3, "pull copy 100 from the hold shelf at branch 3 (request 10), title 7, day 3")
		gives(t, "set aside copy 100 at branch 3 (request 10)")(router.Scan(100, 7, 3, nil))
	}
}

func TestACopyOnTheOldHoldShelfIsNotFreeUntilItIsScanned(t *testing.T) {
	for _, router := range changedOnDay3(t) {
		gives(t)(router.Request(11, 7, 3))
		gives(t,
			"release copy 100, last seen at branch 3 (request 10)",
			"pull copy 100 at branch 3",
		)(router.Cancel(10))
		wantJobs(t, router, 3, "pull copy 100 at branch 3, title 7, day 4")
		wantHolds(t, router, 7, Hold{Request: 11, Pickup: 3, Stage: Waiting})
		gives(t, "set aside copy 100 at branch 3 (request 11)")(router.Scan(100, 7, 3, nil))
	}
}

func TestAReturnAtTheNewBranchReplacesAPullFromTheHoldShelf(t *testing.T) {
	for _, router := range changedOnDay3(t) {
		gives(t)(router.Request(11, 7, 3))
		gives(t,
			"release copy 100, last seen at branch 3 (request 10)",
			"pull copy 100 at branch 3",
			"set aside copy 101 at branch 1 (request 10)",
		)(router.Scan(101, 7, 1, nil))
		wantJobs(t, router, 3, "pull copy 100 at branch 3, title 7, day 4")
	}
}

func TestACopyThatIsLeftOnTheOldHoldShelfIsSearchedForThere(t *testing.T) {
	for _, router := range changedOnDay3(t) {
		beginDay(t, router, 5, nil,
			"release copy 100, last seen at branch 3 (request 10)",
			"search for copy 100 at branch 3",
		)
		wantHolds(t, router, 7, Hold{Request: 10, Pickup: 1, Stage: Waiting})
		wantJobs(t, router, 3, "search for copy 100 at branch 3, title 7, day 5")
		gives(t, "ship copy 100 to branch 1 (request 10)")(router.Scan(100, 7, 3, nil))
	}
}

func TestACopyIsStillSentForIfItsReaderChangesBranchAndCancels(t *testing.T) {
	router, ok := readyOnDay5(t), accepted(t)
	ok(router.Request(11, 7, 3))
	ok(router.ChangePickup(10, 1))
	ok(router.Cancel(10))
	wantJobs(t, router, 3, "pull copy 100 at branch 3, title 7, day 5")
	wantJobs(t, router, 1)
}

func TestACopyThatIsMissingFromTheOldHoldShelfIsReplaced(t *testing.T) {
	router := newRouter(t)
	beginDay(t, router, 1, nil)
	gives(t)(router.Request(10, 7, 3))
	gives(t, "set aside copy 100 at branch 3 (request 10)")(router.Scan(100, 7, 3, nil))
	gives(t, "shelve copy 101 at branch 4")(router.Scan(101, 7, 4, nil))
	beginDay(t, router, 3, nil)
	accepted(t)(router.ChangePickup(10, 1))
	beginDay(t, router, 4, nil)
	gives(t,
		"release copy 100, last seen at branch 3 (request 10)",
		"pull copy 101 at branch 4 (request 10)",
	)(router.RemoveBook(100))
	wantJobs(t, router, 3)
	wantJobs(t, router, 4, "pull copy 101 at branch 4 (request 10), title 7, day 4")
	gives(t, "shelve copy 100 at branch 3")(router.Scan(100, 8, 3, nil))
}
