// These tests are at the size of a large city. With -v, they print how long each kind of call takes.

package holdrouter_test

import (
	"math/rand/v2"
	"slices"
	"testing"
	"time"

	. "holdrouter"
)

// This is a large city: 90 branches, 2 million copies of 400,000 titles, 200,000 open requests, and
// a bestseller with 600 copies and 5,000 readers waiting.
func TestALargeCity(t *testing.T) {
	const branches, books, titles, requests, bestseller = 90, 2_000_000, 400_000, 200_000, -1
	router, err := New(routeOf(branches), 3)
	if err != nil {
		t.Fatal(err)
	}
	defer router.Close()

	ok := accepted(t)
	timed := func(what string, count int, step func(int)) {
		start := time.Now()
		for i := range count {
			step(i)
		}
		t.Logf("%s: %v each", what, time.Since(start)/time.Duration(count))
	}
	timed("scan", books, func(i int) { ok(router.Scan(Book(i), Title(i%titles), Branch(i%branches), nil)) })
	timed("request", requests, func(i int) { ok(router.Request(Request(i), Title(i/2), Branch(i%branches))) })
	for i := range 600 {
		ok(router.Scan(Book(books+i), bestseller, Branch(i%branches), nil))
	}
	timed("bestseller request", 5000, func(i int) {
		ok(router.Request(Request(requests+i), bestseller, Branch(i*7%branches)))
	})
	timed("bestseller loan and return", 600, func(i int) {
		ok(router.Fill(Request(requests+i), Book(books+i)))
		ok(router.Scan(Book(books+i), bestseller, Branch(i%branches), nil))
	})
	timed("change of branch", requests, func(i int) { ok(router.ChangePickup(Request(i), Branch((i+1)%branches))) })
	timed("bestseller change of branch", 4400, func(i int) {
		ok(router.ChangePickup(Request(requests+600+i), Branch(i%branches)))
	})

	var snapshot []byte
	timed("save", 1, func(int) { snapshot, err = router.Save() })
	if err != nil {
		t.Fatal(err)
	}
	var restored *Router
	timed("load", 1, func(int) { restored, err = Load(snapshot) })
	if err != nil {
		t.Fatal(err)
	}
	defer restored.Close()
	t.Logf("the snapshot has %d MB", len(snapshot)>>20)

	holds, err := router.Holds(bestseller)
	if err != nil || len(holds) != 4400 {
		t.Fatalf("%d holds, and error %v", len(holds), err)
	}
	wantHolds(t, restored, bestseller, holds...)
}

// The same 2 million copies and 200,000 waiting readers are spread over many titles, or few. Where
// all the copies are at one branch, every pull looks for a reader there.
func TestALargeCityStarts(t *testing.T) {
	const branches, books, requests = 90, 2_000_000, 200_000
	route := routeOf(branches)
	for _, shape := range []struct{ titles, shelves int }{{400_000, branches}, {1000, branches}, {1, branches}, {1, 1}} {
		rng := rand.New(rand.NewPCG(1, 2))
		free := make([]FreeCopy, books)
		for i, book := range rng.Perm(books) {
			free[i] = FreeCopy{Book(book), Title(book % shape.titles), Branch(rng.IntN(shape.shelves))}
		}
		open := make([]OpenRequest, requests)
		for i := range open {
			hold := Hold{Request: Request(i), Pickup: Branch(rng.IntN(branches))}
			open[i] = OpenRequest{Title(i % shape.titles), hold}
		}

		began := time.Now()
		router, orders, err := Start(route, 3, open, free)
		took := time.Since(began)
		if err != nil {
			t.Fatal(err)
		}
		router.Close()
		t.Logf("%+v: %v", shape, took)
		if len(orders) != requests || took > 20*time.Second {
			t.Fatalf("%+v: %d orders, after %v", shape, len(orders), took)
		}
	}
}

// The same city has every request fall due on one day, whether at one stage or at each in turn.
func TestALargeCityBeginsADay(t *testing.T) {
	const branches, books, requests = 90, 2_000_000, 200_000
	route := routeOf(branches)
	ordersFor := map[Stage]int{Suspended: 1, Pulling: 3, PullingFromHoldShelf: 3, Traveling: 3, Ready: 2}
	mixed := []Stage{Suspended, Pulling, PullingFromHoldShelf, Traveling, Ready}
	for _, shape := range []struct {
		titles, shelves int
		stages          []Stage
	}{{400_000, branches, mixed}, {1000, branches, mixed}, {1, branches, mixed}, {1, 1, []Stage{Pulling}}, {1, 1, []Stage{Ready}}} {
		rng := rand.New(rand.NewPCG(1, 2))
		var free []FreeCopy
		for _, book := range rng.Perm(books - requests) {
			free = append(free, FreeCopy{Book(requests + book), Title(book % shape.titles), Branch(rng.IntN(shape.shelves))})
		}
		open, wantOrders, wantJobs := make([]OpenRequest, requests), 0, 0
		for i := range open {
			stage, pickup := shape.stages[rng.IntN(len(shape.stages))], Branch(rng.IntN(branches))
			hold := Hold{Request: Request(i), Pickup: pickup, Stage: stage, Book: Book(i), LastSeen: pickup, Day: 1, Until: 8}
			open[i] = OpenRequest{Title(i % shape.titles), hold}
			wantOrders += ordersFor[stage]
			wantJobs += max(1, ordersFor[stage]-1) // Each order but a release begins a job.
		}
		router, _, err := Start(route, 3, open, free)
		if err != nil {
			t.Fatal(err)
		}

		began := time.Now()
		orders, _, err := router.BeginDay(8, allowances)
		took := time.Since(began)
		if err != nil || len(orders) != wantOrders || took > 10*time.Second {
			t.Fatalf("%+v: %d orders and error %v, after %v", shape, len(orders), err, took)
		}
		listed, slowest := 0, time.Duration(0)
		for _, branch := range route {
			began := time.Now()
			jobs, err := router.Jobs(branch)
			if err != nil {
				t.Fatal(err)
			}
			listed, slowest = listed+len(jobs), max(slowest, time.Since(began))
		}
		router.Close()
		t.Logf("%+v: a day takes %v, and a list up to %v", shape, took, slowest)
		if listed != wantJobs || slowest > 10*time.Second {
			t.Fatalf("%+v: %d jobs, and a list took %v", shape, listed, slowest)
		}
	}
}

// Half of the readers who are due find that the last free copy has just been taken.
func TestADayRunsOutOfFreeCopies(t *testing.T) {
	const requests = 200_000
	open, free := make([]OpenRequest, requests), make([]FreeCopy, requests/2)
	for i := range open {
		open[i] = OpenRequest{7, Hold{Request: Request(i), Pickup: van[i%4], Stage: Suspended, Until: 8}}
		free[i/2] = FreeCopy{Book(i / 2), 7, van[i/2%4]}
	}
	router := started(t)(Start(van, 2, open, free))
	began := time.Now()
	orders, _, err := router.BeginDay(8, allowances)
	if took := time.Since(began); err != nil || len(orders) != len(free) || took > 10*time.Second {
		t.Fatalf("%d orders and error %v, after %v", len(orders), err, took)
	}
}

// Every copy in the city has a job, so none is free when 200,000 pulls are called off. The city then
// moves to a new route, with 2 million jobs that have no request.
func TestALargeCityCallsOffItsPullsAndMoves(t *testing.T) {
	const books, requests = 2_000_000, 200_000
	for _, titles := range []int{400_000, 1} {
		var open []OpenRequest
		var jobs []Job
		for _, i := range rand.New(rand.NewPCG(1, 2)).Perm(books) {
			if i < requests {
				hold := Hold{Request: Request(i), Pickup: 1, Stage: Pulling, Book: Book(i), LastSeen: van[i%4], Day: 1}
				open = append(open, OpenRequest{Title(i % titles), hold})
			} else {
				jobs = append(jobs, Job{Order{Action: Ship, Book: Book(i), Branch: van[i%4]}, Title(i % titles), 1})
			}
		}
		old := started(t)(Start(van, 2, open, nil, jobs...))
		began := time.Now()
		orders, _, err := old.BeginDay(3, allowances)
		dayTook := time.Since(began)
		if err != nil || len(orders) != 2*requests || dayTook > 10*time.Second {
			t.Fatalf("%d titles: %d orders and error %v, after %v", titles, len(orders), err, dayTook)
		}

		jobs = allJobs(t, old)
		old.Close()
		for i := range open {
			open[i].Stage = Waiting
		}
		began = time.Now()
		moved := started(t)(Start([]Branch{1, 2, 3, 4, 5}, 2, open, nil, jobs...))
		moveTook := time.Since(began)
		t.Logf("%d titles: the day takes %v, and the move %v", titles, dayTook, moveTook)
		if len(jobs) != books || !slices.Equal(allJobs(t, moved), jobs) || moveTook > 20*time.Second {
			t.Fatalf("%d titles: the lists of %d jobs changed, or a move took %v", titles, len(jobs), moveTook)
		}
		moved.Close()
	}
}
