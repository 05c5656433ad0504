package holdrouter_test

import (
	"math"
	"slices"
	"testing"

	. "holdrouter"
)

func TestACopyIsPulledShippedAndSetAside(t *testing.T) {
	router := newRouter(t)
	gives(t, "shelve copy 100 at branch 1")(router.Scan(100, 7, 1, nil))
	gives(t, "pull copy 100 at branch 1 (request 10)")(router.Request(10, 7, 3))
	wantHolds(t, router, 7, Hold{Request: 10, Pickup: 3, Stage: Pulling, Book: 100, LastSeen: 1})
	gives(t, "ship copy 100 to branch 3 (request 10)")(router.Scan(100, 7, 1, nil))
	wantHolds(t, router, 7, Hold{Request: 10, Pickup: 3, Stage: Traveling, Book: 100, LastSeen: 1})
	gives(t, "set aside copy 100 at branch 3 (request 10)")(router.Scan(100, 7, 3, nil))
	wantHolds(t, router, 7, Hold{Request: 10, Pickup: 3, Stage: Ready, Book: 100, LastSeen: 3})
}

func TestALocalReturnReplacesATravelingCopy(t *testing.T) {
	router := newRouter(t)
	gives(t)(router.Request(10, 7, 3))
	gives(t)(router.Request(11, 7, 4))
	gives(t, "ship copy 100 to branch 3 (request 10)")(router.Scan(100, 7, 1, nil))
	gives(t,
		"release copy 100, last seen at branch 1 (request 10)",
		"set aside copy 101 at branch 3 (request 10)",
	)(router.Scan(101, 7, 3, nil))
	gives(t, "ship copy 100 to branch 4 (request 11)")(router.Scan(100, 7, 2, nil))
}

func TestACopyThatLeavesTheHoldShelfWithdrawsItsNotice(t *testing.T) {
	router := newRouter(t)
	gives(t)(router.Request(10, 7, 3))
	gives(t, "set aside copy 100 at branch 3 (request 10)")(router.Scan(100, 7, 3, nil))
	gives(t)(router.Request(11, 7, 2))
	gives(t,
		"release copy 100, last seen at branch 3 (request 10)",
		"ship copy 100 to branch 3 (request 10)",
	)(router.Scan(100, 7, 2, nil))
	wantHolds(t, router, 7,
		Hold{Request: 10, Pickup: 3, Stage: Traveling, Book: 100, LastSeen: 2},
		Hold{Request: 11, Pickup: 2, Stage: Waiting},
	)
	gives(t, "ship copy 100 to branch 3 (request 10)")(router.Scan(100, 7, 4, nil))
	gives(t, "set aside copy 100 at branch 3 (request 10)")(router.Scan(100, 7, 3, nil))
	gives(t, "set aside copy 100 at branch 3 (request 10)")(router.Scan(100, 7, 3, nil))
}

func TestNobodyIsPassedOverForABranchThatTheVanReachesFirst(t *testing.T) {
	router := newRouterOn(t, 1, 2, 3)
	gives(t)(router.Request(10, 7, 1))
	gives(t)(router.Request(11, 7, 3))
	gives(t, "ship copy 100 to branch 1 (request 10)")(router.Scan(100, 7, 2, nil))
	wantHolds(t, router, 7,
		Hold{Request: 10, Pickup: 1, Stage: Traveling, Book: 100, LastSeen: 2},
		Hold{Request: 11, Pickup: 3, Stage: Waiting},
	)
}

func TestARequestWithACopyIsNotPassedOver(t *testing.T) {
	router := newRouter(t)
	gives(t)(router.Request(10, 7, 3))
	gives(t)(router.Request(11, 7, 1))
	gives(t, "ship copy 100 to branch 3 (request 10)")(router.Scan(100, 7, 2, nil))
	gives(t, "set aside copy 101 at branch 1 (request 11)")(router.Scan(101, 7, 1, nil))
	gives(t, "release copy 100, last seen at branch 2 (request 10)")(router.RemoveBook(100))
	wantHolds(t, router, 7,
		Hold{Request: 10, Pickup: 3, Stage: Waiting, Passes: 0},
		Hold{Request: 11, Pickup: 1, Stage: Ready, Book: 101, LastSeen: 1},
	)
}

func TestASuspendedRequestKeepsItsPlace(t *testing.T) {
	router := newRouter(t)
	gives(t)(router.Request(10, 7, 2))
	gives(t)(router.Request(11, 7, 3))
	gives(t)(router.Request(12, 7, 4))
	gives(t)(router.Suspend(10))
	gives(t, "set aside copy 100 at branch 4 (request 12)")(router.Scan(100, 7, 4, nil))
	wantHolds(t, router, 7,
		Hold{Request: 10, Pickup: 2, Stage: Suspended},
		Hold{Request: 11, Pickup: 3, Stage: Waiting, Passes: 1},
		Hold{Request: 12, Pickup: 4, Stage: Ready, Book: 100, LastSeen: 4},
	)
	gives(t)(router.Resume(10))
	gives(t, "ship copy 101 to branch 2 (request 10)")(router.Scan(101, 7, 1, nil))
}

func TestASuspensionsEndIsReplacedOrRemoved(t *testing.T) {
	router := started(t)(Start(van, 2, ofTitle(7, Hold{Request: 10, Pickup: 2, Stage: Suspended, Day: -1, Until: 20}), nil))
	wantHolds(t, router, 7, Hold{Request: 10, Pickup: 2, Stage: Suspended, Until: 20})
	gives(t)(router.SuspendUntil(10, 9))
	wantHolds(t, router, 7, Hold{Request: 10, Pickup: 2, Stage: Suspended, Until: 9})
	gives(t)(router.Resume(10))
	wantHolds(t, router, 7, Hold{Request: 10, Pickup: 2, Stage: Waiting})
	gives(t)(router.SuspendUntil(10, 30))
	gives(t)(router.Suspend(10))
	wantHolds(t, router, 7, Hold{Request: 10, Pickup: 2, Stage: Suspended})
}

func TestRequestsEndAndCopiesGoMissing(t *testing.T) {
	router := newRouter(t)
	gives(t)(router.Request(10, 7, 2))
	gives(t)(router.Request(11, 7, 2))
	gives(t, "set aside copy 100 at branch 2 (request 10)")(router.Scan(100, 7, 2, nil))
	gives(t, "release copy 100, last seen at branch 2 (request 10)")(router.RemoveBook(100))
	gives(t, "set aside copy 101 at branch 2 (request 10)")(router.Scan(101, 7, 2, nil))
	gives(t,
		"release copy 101, last seen at branch 2 (request 10)",
		"pull copy 101 at branch 2",
	)(router.Cancel(10))
	gives(t, "set aside copy 101 at branch 2 (request 11)")(router.Scan(101, 7, 2, nil))
	gives(t, "release copy 101, last seen at branch 2 (request 11)")(router.Fill(11, 101))
	wantHolds(t, router, 7)
}

func TestAReaderBorrowsTheCopyThatWasSetAsideForAnother(t *testing.T) {
	router := newRouter(t)
	beginDay(t, router, 1, nil)
	gives(t)(router.Request(10, 7, 3))
	gives(t)(router.Request(11, 7, 3))
	gives(t, "set aside copy 100 at branch 3 (request 10)")(router.Scan(100, 7, 3, nil))
	gives(t, "set aside copy 101 at branch 3 (request 11)")(router.Scan(101, 7, 3, nil))
	gives(t, "shelve copy 102 at branch 1")(router.Scan(102, 7, 1, nil))
	beginDay(t, router, 2, nil)
	gives(t,
		"release copy 100, last seen at branch 3 (request 10)",
		"release copy 101, last seen at branch 3 (request 11)",
		"pull copy 101 at branch 3",
		"pull copy 102 at branch 1 (request 10)",
	)(router.Fill(11, 100))
	gives(t,
		"release copy 102, last seen at branch 1 (request 10)",
		"set aside copy 101 at branch 3 (request 10)",
	)(router.Scan(101, 7, 3, nil))
	gives(t, "pull copy 102 at branch 1 (request 12)")(router.Request(12, 7, 4))
}

func TestOnlyAScannedCopyReplacesAPullFromAfar(t *testing.T) {
	router := newRouter(t)
	gives(t, "shelve copy 100 at branch 3")(router.Scan(100, 7, 3, nil))
	gives(t, "shelve copy 101 at branch 1")(router.Scan(101, 7, 1, nil))
	gives(t, "pull copy 100 at branch 3 (request 10)")(router.Request(10, 7, 3))
	gives(t, "pull copy 101 at branch 1 (request 11)")(router.Request(11, 7, 3))
	gives(t, "release copy 100, last seen at branch 3 (request 10)")(router.Cancel(10))
	wantHolds(t, router, 7, Hold{Request: 11, Pickup: 3, Stage: Pulling, Book: 101, LastSeen: 1})
	gives(t,
		"release copy 101, last seen at branch 1 (request 11)",
		"set aside copy 100 at branch 3 (request 11)",
	)(router.Scan(100, 7, 3, nil))
}

func TestAReturnThatReplacesALocalPullCanCountTwoPasses(t *testing.T) {
	router := newRouter(t)
	gives(t)(router.Request(10, 7, 1))
	gives(t)(router.Suspend(10))
	gives(t, "shelve copy 100 at branch 3")(router.Scan(100, 7, 3, nil))
	gives(t, "pull copy 100 at branch 3 (request 11)")(router.Request(11, 7, 3))
	gives(t)(router.Resume(10))
	gives(t)(router.Request(12, 7, 3))
	gives(t)(router.Request(13, 7, 3))
	gives(t,
		"release copy 100, last seen at branch 3 (request 11)",
		"set aside copy 101 at branch 3 (request 11)",
		"pull copy 100 at branch 3 (request 12)",
	)(router.Scan(101, 7, 3, nil))
	wantHolds(t, router, 7,
		Hold{Request: 10, Pickup: 1, Stage: Waiting, Passes: 2},
		Hold{Request: 11, Pickup: 3, Stage: Ready, Book: 101, LastSeen: 3},
		Hold{Request: 12, Pickup: 3, Stage: Pulling, Book: 100, LastSeen: 3},
		Hold{Request: 13, Pickup: 3, Stage: Waiting},
	)
	gives(t, "ship copy 102 to branch 1 (request 10)")(router.Scan(102, 7, 3, nil))
}

func TestACopyThatNobodyWantsGoesHome(t *testing.T) {
	home := Branch(4)
	gives(t, "ship copy 100 to branch 4")(newRouter(t).Scan(100, 7, 1, &home))
}

// Zero is also what an order has for no request, and what a nil home would become if it were lost.
func TestAnyNumberCanNameAnything(t *testing.T) {
	for _, n := range []int64{0, -1, math.MinInt64, math.MaxInt64} {
		book, title, request, home := Book(n), Title(n), Request(n), Branch(n)
		router, err := New([]Branch{1, home}, 1<<56)
		if err != nil {
			t.Fatal(err)
		}
		defer router.Close()
		givesOrder := func(want Order) func([]Order, error) {
			return func(got []Order, err error) {
				t.Helper()
				if err != nil || !slices.Equal(got, []Order{want}) {
					t.Fatalf("got %+v and error %v, want %+v", got, err, want)
				}
			}
		}

		givesOrder(Order{Ship, book, home, 0, false})(router.Scan(book, title, 1, &home))
		givesOrder(Order{Shelve, book, home, 0, false})(router.Scan(book, title, home, &home))
		givesOrder(Order{Pull, book, home, request, true})(router.Request(request, title, home))

		restored := load(t, save(t, router))
		wantHolds(t, restored, title, Hold{Request: request, Pickup: home, Stage: Pulling, Book: book, LastSeen: home})
		givesOrder(Order{Release, book, home, request, true})(restored.Fill(request, book))
	}
}

func TestBadSettingsAreRefused(t *testing.T) {
	refused(t, ErrEmptyRoute)(New(nil, 2))
	refused(t, ErrRepeatedBranch)(New([]Branch{1, 2, 1}, 2))
	refused(t, ErrBadMaxPasses)(New([]Branch{1}, -1))
	refused(t, ErrBadMaxPasses)(New([]Branch{1}, 1<<56+1))
}

func TestBadReportsAreRefused(t *testing.T) {
	router := newRouter(t)
	gives(t)(router.Request(10, 7, 2))
	gives(t, "shelve copy 100 at branch 1")(router.Scan(100, 8, 1, nil))
	refused(t, ErrUnknownBranch)(router.Request(11, 7, 5))
	refused(t, ErrDuplicateRequest)(router.Request(10, 7, 2))
	refused(t, ErrUnknownRequest)(router.Suspend(11))
	refused(t, ErrWrongTitle)(router.Scan(100, 7, 1, nil))
	wantHolds(t, router, 7, Hold{Request: 10, Pickup: 2, Stage: Waiting})
}

func TestAClosedRouterRefusesCalls(t *testing.T) {
	router := newRouter(t)
	router.Close()
	refused(t, ErrClosed)(router.Request(10, 7, 2))
	refused(t, ErrClosed)(router.Holds(7))
}
