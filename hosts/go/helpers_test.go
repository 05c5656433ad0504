// These are the helpers that tests in several files use. Branches are numbered from 1, titles from
// 7, requests from 10 and copies from 100. A helper that returns a function checks a call's results,
// so that the call can be passed to it.

package holdrouter_test

import (
	"errors"
	"fmt"
	"slices"
	"testing"

	. "holdrouter"
)

var (
	van        = []Branch{1, 2, 3, 4}
	allowances = Allowances{Pull: 2, Van: 4, HoldShelf: 7}
)

func newRouter(t *testing.T) *Router {
	t.Helper()
	return newRouterOn(t, van...)
}

func newRouterOn(t *testing.T, route ...Branch) *Router {
	t.Helper()
	router, err := New(route, 2)
	if err != nil {
		t.Fatal(err)
	}
	t.Cleanup(router.Close)
	return router
}

// readyOnDay5 returns a router whose last day is 5, on which it set a copy aside for request 10.
func readyOnDay5(t *testing.T) *Router {
	router := newRouter(t)
	beginDay(t, router, 5, nil)
	gives(t)(router.Request(10, 7, 3))
	gives(t, "set aside copy 100 at branch 3 (request 10)")(router.Scan(100, 7, 3, nil))
	return router
}

// started checks a start's first orders, and returns its router.
func started(t *testing.T, want ...string) func(*Router, []Order, error) *Router {
	return func(router *Router, orders []Order, err error) *Router {
		t.Helper()
		gives(t, want...)(orders, err)
		t.Cleanup(router.Close)
		return router
	}
}

func ofTitle(title Title, holds ...Hold) []OpenRequest {
	var requests []OpenRequest
	for _, hold := range holds {
		requests = append(requests, OpenRequest{Title: title, Hold: hold})
	}
	return requests
}

func save(t *testing.T, router *Router) []byte {
	t.Helper()
	snapshot, err := router.Save()
	if err != nil {
		t.Fatal(err)
	}
	return snapshot
}

func load(t *testing.T, snapshot []byte) *Router {
	t.Helper()
	router, err := Load(snapshot)
	if err != nil {
		t.Fatal(err)
	}
	t.Cleanup(router.Close)
	return router
}

// beginDay reports a day with the usual allowances, and checks it as dayGives does.
func beginDay(t *testing.T, router *Router, day Day, wantExpired []Request, want ...string) {
	t.Helper()
	dayGives(t, wantExpired, want...)(router.BeginDay(day, allowances))
}

// dayGives checks who has expired on a day, and what's ordered.
func dayGives(t *testing.T, wantExpired []Request, want ...string) func([]Order, []Request, error) {
	return func(orders []Order, expired []Request, err error) {
		t.Helper()
		gives(t, want...)(orders, err)
		if !slices.Equal(expired, wantExpired) {
			t.Fatalf("%v expired, want %v", expired, wantExpired)
		}
	}
}

// gives checks a report's orders.
func gives(t *testing.T, want ...string) func([]Order, error) {
	return func(orders []Order, err error) {
		t.Helper()
		var got []string
		for _, order := range orders {
			got = append(got, order.String())
		}
		if err != nil || !slices.Equal(got, want) {
			t.Fatalf("got %q and error %v, want %q", got, err, want)
		}
	}
}

// accepted checks that a report has no error. It may be used from any goroutine.
func accepted(t *testing.T) func([]Order, error) {
	return func(_ []Order, err error) {
		if err != nil {
			t.Error(err)
		}
	}
}

func refused(t *testing.T, want error) func(any, error) {
	return func(_ any, err error) {
		t.Helper()
		if !errors.Is(err, want) {
			t.Fatalf("got error %v, want %v", err, want)
		}
	}
}

func startRefused(t *testing.T, want error) func(*Router, []Order, error) {
	return func(router *Router, orders []Order, err error) {
		t.Helper()
		if router != nil || orders != nil || !errors.Is(err, want) {
			t.Errorf("got %v, %v and error %v, want %v", router, orders, err, want)
		}
	}
}

func dayRefused(t *testing.T, want error) func([]Order, []Request, error) {
	return func(orders []Order, _ []Request, err error) {
		t.Helper()
		refused(t, want)(orders, err)
	}
}

func wantHolds(t *testing.T, router *Router, title Title, want ...Hold) {
	t.Helper()
	if got, err := router.Holds(title); err != nil || !slices.Equal(got, want) {
		t.Fatalf("got %+v and error %v, want %+v", got, err, want)
	}
}

func wantJobs(t *testing.T, router *Router, branch Branch, want ...string) {
	t.Helper()
	jobs, err := router.Jobs(branch)
	var got []string
	for _, job := range jobs {
		got = append(got, fmt.Sprintf("%v, title %d, day %d", job.Order, job.Title, job.Day))
	}
	if err != nil || !slices.Equal(got, want) {
		t.Fatalf("got %q and error %v, want %q", got, err, want)
	}
}

// allJobs returns the lists of the van's branches, one after another.
func allJobs(t *testing.T, router *Router) []Job {
	t.Helper()
	var all []Job
	for _, branch := range van {
		jobs, err := router.Jobs(branch)
		if err != nil {
			t.Fatal(err)
		}
		all = append(all, jobs...)
	}
	return all
}

// routeOf returns a route with this many branches, numbered from 0.
func routeOf(branches int) []Branch {
	var route []Branch
	for branch := range Branch(branches) {
		route = append(route, branch)
	}
	return route
}
