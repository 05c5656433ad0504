// These tests call one router from several goroutines at once.

package holdrouter_test

import (
	"errors"
	"slices"
	"sync"
	"sync/atomic"
	"testing"

	. "holdrouter"
)

func TestDesksReportAtTheSameTime(t *testing.T) {
	const desks, each = 8, 200
	router, ok := newRouter(t), accepted(t)
	var group sync.WaitGroup
	for desk := range desks {
		group.Add(1)
		go func() {
			defer group.Done()
			for id := desk * each; id < (desk+1)*each; id++ {
				ok(router.Request(Request(id), 7, Branch(1+id%4)))
				ok(router.Suspend(Request(id)))
				ok(router.Scan(Book(id), 7, Branch(1+desk%4), nil))
				ok(router.Resume(Request(id)))
			}
		}()
	}
	group.Wait()

	// A released copy is only used again once it's scanned, and that scan may release another.
	for {
		holds, err := router.Holds(7)
		if err != nil || len(holds) != desks*each {
			t.Fatalf("%d holds, and error %v", len(holds), err)
		}
		committed := map[Book]bool{}
		for _, hold := range holds {
			if hold.Passes > 2 || hold.HasBook() && committed[hold.Book] {
				t.Fatalf("%+v breaks a rule", hold)
			}
			if hold.HasBook() {
				committed[hold.Book] = true
			}
		}
		waiting := slices.IndexFunc(holds, func(hold Hold) bool { return !hold.HasBook() })
		if waiting < 0 {
			return
		}
		free := Book(0)
		for committed[free] {
			free++
		}
		if orders, err := router.Scan(free, 7, holds[waiting].Pickup, nil); err != nil || orders[len(orders)-1].Action == Shelve {
			t.Fatalf("got %v and error %v while %+v waits", orders, err, holds[waiting])
		}
	}
}

func TestARouterIsSavedAndClosedWhileDesksReport(t *testing.T) {
	const desks, each = 4, 500
	router := newRouter(t)
	var started, finished sync.WaitGroup
	for desk := range desks {
		started.Add(1)
		finished.Add(1)
		go func() {
			defer finished.Done()
			for i := 0; ; i++ {
				// Once its requests are open, a desk goes on repeating them until the router closes.
				_, err := router.Request(Request(desk*each+i%each), Title(desk), 1)
				if i == 0 {
					started.Done()
				}
				if errors.Is(err, ErrClosed) {
					return
				}
				if i < each && err != nil || i >= each && !errors.Is(err, ErrDuplicateRequest) {
					t.Errorf("desk %d got error %v on report %d", desk, err, i)
					return
				}
			}
		}()
	}
	defer finished.Wait()
	defer router.Close()
	started.Wait()

	// Each snapshot has every desk's requests so far, in order.
	for range 50 {
		restored := load(t, save(t, router))
		for desk := range desks {
			holds, err := restored.Holds(Title(desk))
			if err != nil || len(holds) == 0 {
				t.Fatalf("%d holds, and error %v", len(holds), err)
			}
			for i, hold := range holds {
				if hold != (Hold{Request: Request(desk*each + i), Pickup: 1}) {
					t.Fatalf("desk %d has %+v in place %d", desk, hold, i)
				}
			}
		}
		restored.Close()
	}
}

// Each reader's hold is either borrowed or expires, whichever call comes first, and never both.
func TestDaysBeginWhileDesksLendAndList(t *testing.T) {
	const desks, each = 4, 500
	router, ok := newRouter(t), accepted(t)
	var closed [desks * each]atomic.Int32
	var today atomic.Int64
	nextDay := func() {
		_, expired, err := router.BeginDay(Day(today.Add(1)), Allowances{1, 1, 1})
		if err != nil && !errors.Is(err, ErrEarlierDay) { // Another desk may have got ahead.
			t.Error(err)
		}
		for _, request := range expired {
			closed[request].Add(1)
		}
	}

	var group sync.WaitGroup
	for desk := range desks {
		group.Add(1)
		go func() {
			defer group.Done()
			branch := Branch(1 + desk)
			for id := desk * each; id < (desk+1)*each; id++ {
				ok(router.Request(Request(id), Title(desk), branch))
				ok(router.Scan(Book(id), Title(desk), branch, nil))
				nextDay()
				if jobs, err := router.Jobs(branch); err != nil || len(jobs) != 1 || jobs[0].Order.Book != Book(id) {
					t.Errorf("got %v and error %v, want one job for copy %d", jobs, err, id)
				}
				if _, err := router.Fill(Request(id), Book(id)); err == nil {
					closed[id].Add(1)
				}
				ok(router.RemoveBook(Book(id)))
			}
		}()
	}
	group.Wait()
	for id := range closed {
		if times := closed[id].Load(); times != 1 {
			t.Fatalf("request %d was closed %d times", id, times)
		}
	}
}

// Every desk changes each reader's branch to its own, and scans their copy there. Whichever calls
// come last, each reader has their place and copy, and is only sent to where that copy is.
func TestDesksChangeBranchesAtTheSameTime(t *testing.T) {
	const readers = 500
	router, ok := newRouter(t), accepted(t)
	for id := range readers {
		ok(router.Request(Request(id), 7, 1))
		ok(router.Scan(Book(id), 7, 1, nil))
	}

	var notices [readers]atomic.Int32 // How many more were sent than withdrawn, after the first.
	obey := func(orders []Order, err error) {
		ok(orders, err)
		for _, order := range orders {
			notices[order.Request].Add(map[Action]int32{SetAside: 1, Release: -1}[order.Action])
		}
	}
	var group sync.WaitGroup
	for _, branch := range van[1:] {
		group.Add(1)
		go func() {
			defer group.Done()
			for id := range readers {
				obey(router.ChangePickup(Request(id), branch))
				obey(router.Scan(Book(id), 7, branch, nil))
			}
		}()
	}
	group.Wait()

	holds, err := router.Holds(7)
	if err != nil || len(holds) != readers {
		t.Fatalf("%d holds, and error %v", len(holds), err)
	}
	for id, hold := range holds {
		isKept := hold.Request == Request(id) && hold.Passes == 0 && hold.HasBook() && hold.Book == Book(id)
		isReady, hasNotice := hold.Stage == Ready, notices[id].Load() == 0
		if !isKept || hold.Pickup == 1 || isReady != hasNotice || isReady && hold.LastSeen != hold.Pickup {
			t.Fatalf("place %d has %+v, and its notices changed by %d", id, hold, notices[id].Load())
		}
	}
}
