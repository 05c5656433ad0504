package holdrouter_test

import (
	"maps"
	"math/rand/v2"
	"slices"
	"testing"

	. "holdrouter"
)

const (
	cityBranches   = 12
	cityTitles     = 10
	copiesPerTitle = 20
)

type reader struct {
	request   Request
	title     Title
	pickup    Branch
	since     int // The day of the request.
	passes    int
	suspended bool
	hasBook   bool
	book      Book
	ready     bool
}

// A city has staff who do as they're ordered, a van that drives its loop once a day, and readers.
// It checks the rules from the orders alone, and never asks the router about its state.
type city struct {
	t         *testing.T
	router    *Router
	rng       *rand.Rand
	maxPasses int
	day       int

	readers []*reader       // Open requests, oldest first.
	pulls   map[Book]Branch // Slips that staff have yet to act on.
	van     map[Book]Branch // Each copy's destination.
	away    map[Book]int    // The day that a lent or missing copy comes back.

	requests, filled, trips, daysWaited, longestWait int
}

func titleOf(book Book) Title { return Title(book / copiesPerTitle) }

func (c *city) anyBranch() Branch { return Branch(c.rng.IntN(cityBranches)) }

func (c *city) obey(orders []Order, err error) {
	if err != nil {
		c.t.Fatal(err)
	}
	for _, order := range orders {
		if order.ForRequest {
			c.audit(order)
		}
		switch order.Action {
		case Pull:
			c.pulls[order.Book] = order.Branch
		case Release:
			delete(c.pulls, order.Book)
		case Ship:
			c.van[order.Book] = order.Branch
		}
	}
}

func (c *city) audit(order Order) {
	at := slices.IndexFunc(c.readers, func(r *reader) bool { return r.request == order.Request })
	served := c.readers[at]
	isOwnBook := served.hasBook && served.book == order.Book
	switch {
	case order.Action == Release && isOwnBook:
		served.hasBook = false
	case order.Action == Release || served.suspended || served.hasBook && !isOwnBook:
		c.t.Fatalf("%v, for %+v", order, served)
	case order.Action != Pull && order.Branch != served.pickup:
		c.t.Fatalf("%v, but the pickup is at %d", order, served.pickup)
	case !isOwnBook:
		for i, other := range c.readers {
			if other.hasBook && other.book == order.Book {
				c.t.Fatalf("%v, but it's promised to %+v", order, other)
			}
			if i < at && other.title == served.title && !other.hasBook && !other.suspended {
				if other.passes++; other.passes > c.maxPasses {
					c.t.Fatalf("%v passes over %+v", order, other)
				}
			}
		}
		served.hasBook, served.book = true, order.Book
	}
	served.ready = order.Action == SetAside
}

func (c *city) scan(book Book, at Branch) { c.obey(c.router.Scan(book, titleOf(book), at, nil)) }

// takeWhere removes and visits the copies with this value, in an order that a seed repeats.
func takeWhere[V comparable](books map[Book]V, value V, visit func(Book)) {
	for _, book := range slices.Sorted(maps.Keys(books)) {
		if current, ok := books[book]; ok && current == value {
			delete(books, book)
			visit(book)
		}
	}
}

func (c *city) runDay(newRequests int) {
	c.day++
	for range newRequests {
		// Most readers use the first three branches, so the rest are easy to starve.
		pickup := Branch(c.rng.IntN(3))
		if c.rng.IntN(4) == 0 {
			pickup = c.anyBranch()
		}
		c.requests++
		r := &reader{request: Request(c.requests), title: Title(c.rng.IntN(cityTitles)), pickup: pickup, since: c.day}
		c.readers = append(c.readers, r)
		c.obey(c.router.Request(r.request, r.title, r.pickup))
	}

	takeWhere(c.away, c.day, func(book Book) { c.scan(book, Branch(c.rng.IntN(1+int(c.anyBranch())))) })
	for branch := range Branch(cityBranches) {
		takeWhere(c.pulls, branch, func(book Book) {
			if c.rng.IntN(20) == 0 {
				c.away[book] = c.day + 30
				c.obey(c.router.RemoveBook(book))
			} else {
				c.scan(book, branch)
			}
		})
		takeWhere(c.van, branch, func(book Book) {
			c.trips++
			c.scan(book, branch)
		})
	}

	for _, r := range slices.Clone(c.readers) {
		c.act(r)
	}
}

func (c *city) act(r *reader) {
	switch roll := c.rng.IntN(300); {
	case r.suspended && roll < 30:
		r.suspended = false
		c.obey(c.router.Resume(r.request))
	case roll < 3:
		r.suspended = true
		c.obey(c.router.Suspend(r.request))
	case roll == 299:
		r.suspended = true // It mustn't be given a copy, or be counted as waiting.
		c.obey(c.router.Cancel(r.request))
		c.readers = slices.DeleteFunc(c.readers, func(other *reader) bool { return other == r })
	case r.ready && roll < 150:
		c.filled++
		c.daysWaited += c.day - r.since
		c.longestWait = max(c.longestWait, c.day-r.since)
		c.away[r.book] = c.day + 7 + c.rng.IntN(14)
		r.suspended = true
		c.obey(c.router.Fill(r.request, r.book))
		c.readers = slices.DeleteFunc(c.readers, func(other *reader) bool { return other == r })
	}
}

// runCity takes requests for a year, about as fast as they can be filled, and then carries on
// until everybody has been served.
func runCity(t *testing.T, maxPasses int) *city {
	router, err := New(routeOf(cityBranches), maxPasses)
	if err != nil {
		t.Fatal(err)
	}
	defer router.Close()

	c := &city{
		t: t, router: router, rng: rand.New(rand.NewPCG(1, 2)), maxPasses: maxPasses,
		pulls: map[Book]Branch{}, van: map[Book]Branch{}, away: map[Book]int{},
	}
	for book := range Book(cityTitles * copiesPerTitle) {
		c.scan(book, c.anyBranch())
	}
	for range 365 {
		c.runDay(14)
	}
	for len(c.readers) > 0 {
		if c.day > 2*365 {
			t.Fatalf("%d readers were never served", len(c.readers))
		}
		c.runDay(0)
	}
	t.Logf("%d passes allowed: %d loans took %d van trips, and waits averaged %d days, up to %d",
		maxPasses, c.filled, c.trips, c.daysWaited/c.filled, c.longestWait)
	return c
}

func TestPassesSaveVanTripsAndEverybodyIsServed(t *testing.T) {
	strict, some, more := runCity(t, 0), runCity(t, 3), runCity(t, 10)
	if !(more.trips < some.trips && some.trips < strict.trips*3/4) {
		t.Fatalf("trips with 0, 3 and 10 passes: %d, %d, %d", strict.trips, some.trips, more.trips)
	}
}
