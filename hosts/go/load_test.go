package holdrouter_test

import (
	"errors"
	"math/rand/v2"
	"slices"
	"sync"
	"testing"
	"time"

	. "holdrouter"
)

func accepted(t *testing.T) func([]Order, error) {
	return func(_ []Order, err error) {
		if err != nil {
			t.Error(err)
		}
	}
}

func TestDesksReportAtTheSameTime(t *testing.T) {
	const desks, each = 8, 200
	router, ok := newRouter(t), accepted(t)
	var group sync.WaitGroup
	for desk := range desks {
		group.Add(1)
		go func() {
			defer group.Done()
			for id := desk * each; id < (desk+1)*each; id++ {
				ok(router.Request(Request(id), 7, Branch(1+id%4)))
				ok(router.Suspend(Request(id)))
				ok(router.Scan(Book(id), 7, Branch(1+desk%4), nil))
				ok(router.Resume(Request(id)))
			}
		}()
	}
	group.Wait()

	// A released copy is only used again once it's scanned, and that scan may release another.
	for {
		holds, err := router.Holds(7)
		if err != nil || len(holds) != desks*each {
			t.Fatalf("%d holds, and error %v", len(holds), err)
		}
		committed := map[Book]bool{}
		for _, hold := range holds {
			if hold.Passes > 2 || hold.HasBook() && committed[hold.Book] {
				t.Fatalf("%+v breaks a rule", hold)
			}
			if hold.HasBook() {
				committed[hold.Book] = true
			}
		}
		waiting := slices.IndexFunc(holds, func(hold Hold) bool { return !hold.HasBook() })
		if waiting < 0 {
			return
		}
		free := Book(0)
		for committed[free] {
			free++
		}
		if orders, err := router.Scan(free, 7, holds[waiting].Pickup, nil); err != nil || orders[len(orders)-1].Action == Shelve {
			t.Fatalf("got %v and error %v while %+v waits", orders, err, holds[waiting])
		}
	}
}

func TestARouterIsSavedAndClosedWhileDesksReport(t *testing.T) {
	const desks, each = 4, 500
	router := newRouter(t)
	var started, finished sync.WaitGroup
	for desk := range desks {
		started.Add(1)
		finished.Add(1)
		go func() {
			defer finished.Done()
			for i := 0; ; i++ {
				// Once its requests are open, a desk goes on repeating them until the router closes.
				_, err := router.Request(Request(desk*each+i%each), Title(desk), 1)
				if i == 0 {
					started.Done()
				}
				if errors.Is(err, ErrClosed) {
					return
				}
				if i < each && err != nil || i >= each && !errors.Is(err, ErrDuplicateRequest) {
					t.Errorf("desk %d got error %v on report %d", desk, err, i)
					return
				}
			}
		}()
	}
	defer finished.Wait()
	defer router.Close()
	started.Wait()

	// Each snapshot has every desk's requests so far, in order.
	for range 50 {
		snapshot, err := router.Save()
		if err != nil {
			t.Fatal(err)
		}
		restored, err := Load(snapshot)
		if err != nil {
			t.Fatal(err)
		}
		for desk := range desks {
			holds, err := restored.Holds(Title(desk))
			if err != nil || len(holds) == 0 {
				t.Fatalf("%d holds, and error %v", len(holds), err)
			}
			for i, hold := range holds {
				if hold != (Hold{Request: Request(desk*each + i), Pickup: 1}) {
					t.Fatalf("desk %d has %+v in place %d", desk, hold, i)
				}
			}
		}
		restored.Close()
	}
}

// This is a large city: 90 branches, 2 million copies of 400,000 titles, 200,000 open requests, and
// a bestseller with 600 copies and 5,000 readers waiting.
func TestALargeCity(t *testing.T) {
	const branches, books, titles, requests, bestseller = 90, 2_000_000, 400_000, 200_000, -1
	var route []Branch
	for branch := range Branch(branches) {
		route = append(route, branch)
	}
	router, err := New(route, 3)
	if err != nil {
		t.Fatal(err)
	}
	defer router.Close()

	ok := accepted(t)
	timed := func(what string, count int, step func(int)) {
		start := time.Now()
		for i := range count {
			step(i)
		}
		t.Logf("%s: %v each", what, time.Since(start)/time.Duration(count))
	}
	timed("scan", books, func(i int) { ok(router.Scan(Book(i), Title(i%titles), Branch(i%branches), nil)) })
	timed("request", requests, func(i int) { ok(router.Request(Request(i), Title(i/2), Branch(i%branches))) })
	for i := range 600 {
		ok(router.Scan(Book(books+i), bestseller, Branch(i%branches), nil))
	}
	timed("bestseller request", 5000, func(i int) {
		ok(router.Request(Request(requests+i), bestseller, Branch(i*7%branches)))
	})
	timed("bestseller loan and return", 600, func(i int) {
		ok(router.Fill(Request(requests+i), Book(books+i)))
		ok(router.Scan(Book(books+i), bestseller, Branch(i%branches), nil))
	})

	var snapshot []byte
	timed("save", 1, func(int) { snapshot, err = router.Save() })
	if err != nil {
		t.Fatal(err)
	}
	var restored *Router
	timed("load", 1, func(int) { restored, err = Load(snapshot) })
	if err != nil {
		t.Fatal(err)
	}
	defer restored.Close()
	t.Logf("the snapshot has %d MB", len(snapshot)>>20)

	holds, err := router.Holds(bestseller)
	if err != nil || len(holds) != 4400 {
		t.Fatalf("%d holds, and error %v", len(holds), err)
	}
	wantHolds(t, restored, bestseller, holds...)
}

// The same 2 million copies and 200,000 waiting readers are spread over many titles, or few. Where
// all the copies are at one branch, every pull looks for a reader there.
func TestALargeCityStarts(t *testing.T) {
	const branches, books, requests = 90, 2_000_000, 200_000
	var route []Branch
	for branch := range Branch(branches) {
		route = append(route, branch)
	}
	for _, shape := range []struct{ titles, shelves int }{{400_000, branches}, {1000, branches}, {1, branches}, {1, 1}} {
		rng := rand.New(rand.NewPCG(1, 2))
		free := make([]FreeCopy, books)
		for i, book := range rng.Perm(books) {
			free[i] = FreeCopy{Book(book), Title(book % shape.titles), Branch(rng.IntN(shape.shelves))}
		}
		open := make([]OpenRequest, requests)
		for i := range open {
			hold := Hold{Request: Request(i), Pickup: Branch(rng.IntN(branches))}
			open[i] = OpenRequest{Title(i % shape.titles), hold}
		}

		began := time.Now()
		router, orders, err := Start(route, 3, open, free)
		took := time.Since(began)
		if err != nil {
			t.Fatal(err)
		}
		router.Close()
		t.Logf("%+v: %v", shape, took)
		if len(orders) != requests || took > 20*time.Second {
			t.Fatalf("%+v: %d orders, after %v", shape, len(orders), took)
		}
	}
}
