// Package holdrouter decides where each returned book should go, and which branch should pull a
// copy. Report each event to a Router, and carry out the orders that it returns, in order.
package holdrouter

// #cgo LDFLAGS: ${SRCDIR}/lib/libholdrouter.a
// #include <stdlib.h>
// #include <string.h>
// #include "lib/holdrouter.h"
import "C"

import (
	"bytes"
	"embed"
	"fmt"
	"runtime"
	"sync"
	"unsafe"
)

// Go's tools only know of the files in lib/ if they're embedded. This has `go mod vendor` copy them,
// and the build cache notice when they change. The linker leaves them out of the program.
//
//go:embed lib
var _ embed.FS

// A Router holds every queue in the city. Any number of goroutines may call it, and their calls
// take turns. Close it to free its memory.
type Router struct {
	mutex  sync.Mutex
	heap   *C.holdrouter_Heap // Owns all of the library's memory, and is nil once that's freed.
	handle *C.holdrouter_Router
}

// New returns a router with no requests or copies. The route is the van's loop, in the order that
// it's driven. A reader may be passed over for someone nearer maxPasses times. If there's work
// under way, use Start.
func New(route []Branch, maxPasses int) (*Router, error) {
	if !isSize(maxPasses) {
		return nil, ErrBadMaxPasses
	}
	return open(func(r *Router) error {
		var result C.holdrouter_RouterOrBadRoute
		if err := r.check(C.holdrouter_try_Router_new(r.heap, routeToC(route), C.int64_t(maxPasses), &result)); err != nil {
			return err
		}
		if result.kind != C.holdrouter_RouterOrBadRoute_ok {
			return lookUp(routeErrors, *(*C.holdrouter_BadRoute)(unsafe.Pointer(&result.anon0)))
		}
		*r.handle = *(*C.holdrouter_Router)(unsafe.Pointer(&result.anon0))
		return nil
	})
}

// Start returns a router that takes over work that's under way, and its first orders. The route and
// maxPasses are as for New. A title's requests come oldest first, and titles may be mixed. The free
// copies may be in any order. So may the jobs, which are those with no request, as Jobs lists them.
//
// The requests' commitments are taken as already announced, so the only orders pull free copies for
// waiting readers, title by title from the lowest number.
func Start(route []Branch, maxPasses int, requests []OpenRequest, free []FreeCopy, jobs ...Job) (*Router, []Order, error) {
	if !isSize(maxPasses) {
		return nil, nil, ErrBadMaxPasses
	}
	openRequests, err := requestsToC(requests)
	if err != nil {
		return nil, nil, err
	}
	openJobs, err := jobsToC(jobs)
	if err != nil {
		return nil, nil, err
	}
	var orders []Order
	router, err := open(func(r *Router) (err error) {
		var result C.holdrouter_RouterOrderListTupleOrBadRouteOrBadStart
		if err := r.check(C.holdrouter_try_Router_start(r.heap, routeToC(route), C.int64_t(maxPasses), openRequests, copiesToC(free), openJobs, &result)); err != nil {
			return err
		}
		if result.kind != C.holdrouter_RouterOrderListTupleOrBadRouteOrBadStart_ok {
			return startErrorFromC((*C.holdrouter_BadRouteOrBadStart)(unsafe.Pointer(&result.anon0)))
		}
		started := (*C.holdrouter_RouterOrderListTuple)(unsafe.Pointer(&result.anon0))
		*r.handle = started.item0
		orders, err = r.takeOrders(&started.item1)
		return err
	})
	if err != nil {
		return nil, nil, err
	}
	return router, orders, nil
}

// Load restores a router from what Save returned.
func Load(snapshot []byte) (*Router, error) {
	input := C.holdrouter_Bytes{data: (*C.uint8_t)(unsafe.SliceData(snapshot)), size: C.size_t(len(snapshot))}
	return open(func(r *Router) error {
		var result C.holdrouter_RouterOrBadSnapshot
		if err := r.check(C.holdrouter_try_Router_load(r.heap, input, &result)); err != nil {
			return err
		}
		if result.kind != C.holdrouter_RouterOrBadSnapshot_ok {
			return ErrBadSnapshot
		}
		*r.handle = *(*C.holdrouter_Router)(unsafe.Pointer(&result.anon0))
		return nil
	})
}

// Save returns everything that the router knows, so that places and passes can outlast a restart.
func (r *Router) Save() ([]byte, error) {
	var snapshot []byte
	err := r.locked(func() error {
		var list C.holdrouter_U8List
		if err := r.check(C.holdrouter_try_Router_save(r.heap, r.handle, &list)); err != nil {
			return err
		}
		snapshot = bytes.Clone(unsafe.Slice((*byte)(list.data), list.size))
		return r.check(C.holdrouter_try_drop_U8List(r.heap, &list))
	})
	return snapshot, err
}

// Close frees the router. Later calls return ErrClosed.
func (r *Router) Close() {
	r.mutex.Lock()
	defer r.mutex.Unlock()
	r.free()
}

// Request puts a request at the back of its title's queue.
func (r *Router) Request(request Request, title Title, pickup Branch) ([]Order, error) {
	return r.report(func(result *outcome) status {
		return C.holdrouter_try_Router_request(r.heap, r.handle, C.int64_t(request), C.int64_t(title), C.int64_t(pickup), result)
	})
}

// Scan routes a copy that's in hand at a branch, whether it was returned, pulled, taken off the van
// or newly bought. If nobody wants it, it goes home, or with a nil home it stays where it is.
func (r *Router) Scan(book Book, title Title, at Branch, home *Branch) ([]Order, error) {
	return r.report(func(result *outcome) status {
		return C.holdrouter_try_Router_scan(r.heap, r.handle, C.int64_t(book), C.int64_t(title), C.int64_t(at), optionalToC(home), result)
	})
}

// Suspend stops giving a request copies, and releases any that it has. It keeps its place.
// The suspension has no end day, even if an earlier one had.
func (r *Router) Suspend(request Request) ([]Order, error) { return r.SuspendUntil(request, 0) }

// SuspendUntil is like Suspend, but the next report of the end day or a later one resumes the
// request. It replaces any earlier end, and 0 is no end.
func (r *Router) SuspendUntil(request Request, end Day) ([]Order, error) {
	return r.report(func(result *outcome) status {
		return C.holdrouter_try_Router_suspend(r.heap, r.handle, C.int64_t(request), C.int64_t(end), result)
	})
}

// Resume ends a request's suspension, if it's suspended.
func (r *Router) Resume(request Request) ([]Order, error) {
	return r.report(func(result *outcome) status {
		return C.holdrouter_try_Router_resume(r.heap, r.handle, C.int64_t(request), result)
	})
}

// ChangePickup has a request collected at another branch. It keeps its place, its count of passes,
// and any suspension or copy. The only orders are for a copy that's Ready: a Release that
// withdraws its notice, and a PullFromHoldShelf for the same request.
func (r *Router) ChangePickup(request Request, pickup Branch) ([]Order, error) {
	return r.report(func(result *outcome) status {
		return C.holdrouter_try_Router_change_pickup(r.heap, r.handle, C.int64_t(request), C.int64_t(pickup), result)
	})
}

// Cancel closes a request that's no longer wanted, or wasn't collected, and releases any copy that
// it has.
func (r *Router) Cancel(request Request) ([]Order, error) {
	return r.report(func(result *outcome) status {
		return C.holdrouter_try_Router_cancel(r.heap, r.handle, C.int64_t(request), result)
	})
}

// Fill closes a request whose reader has borrowed this copy, which needn't be the one committed to it.
func (r *Router) Fill(request Request, book Book) ([]Order, error) {
	return r.report(func(result *outcome) status {
		return C.holdrouter_try_Router_fill(r.heap, r.handle, C.int64_t(request), C.int64_t(book), result)
	})
}

// RemoveBook does without a copy until its next scan, because it's missing, withdrawn, or lent to somebody
// with no request. A request that had it goes back to waiting, in its place.
func (r *Router) RemoveBook(book Book) ([]Order, error) {
	return r.report(func(result *outcome) status {
		return C.holdrouter_try_Router_remove_book(r.heap, r.handle, C.int64_t(book), result)
	})
}

// BeginDay reports that a day begins. After the first, it may be the same as the last, or up to 14
// later. It chases overdue work and ends suspensions. It returns the orders, and the requests that
// have expired, whose readers should be told.
func (r *Router) BeginDay(day Day, allowances Allowances) (orders []Order, expired []Request, err error) {
	days := C.holdrouter_Allowances{pull: C.int64_t(allowances.Pull), van: C.int64_t(allowances.Van), hold_shelf: C.int64_t(allowances.HoldShelf)}
	err = r.locked(func() error {
		var result C.holdrouter_DayResultOrRefusal
		if err := r.check(C.holdrouter_try_Router_begin_day(r.heap, r.handle, C.int64_t(day), &days, &result)); err != nil {
			return err
		}
		done, err := unwrap[C.holdrouter_DayResult](result.kind == C.holdrouter_DayResultOrRefusal_ok, unsafe.Pointer(&result.anon0))
		if err != nil {
			return err
		}
		orders = listFromC(done.orders.data, done.orders.size, orderFromC)
		expired = listFromC(done.expired.data, done.expired.size, requestFromC)
		return r.check(C.holdrouter_try_drop_DayResult(r.heap, done))
	})
	return orders, expired, err
}

// Holds returns a title's open requests, oldest first.
func (r *Router) Holds(title Title) ([]Hold, error) {
	var holds []Hold
	err := r.locked(func() error {
		var list C.holdrouter_HoldList
		if err := r.check(C.holdrouter_try_Router_holds(r.heap, r.handle, C.int64_t(title), &list)); err != nil {
			return err
		}
		holds = listFromC(list.data, list.size, holdFromC)
		return r.check(C.holdrouter_try_drop_HoldList(r.heap, &list))
	})
	return holds, err
}

// Jobs returns the outstanding orders that name this branch, lowest copy first. So a shipment is
// listed at its destination.
func (r *Router) Jobs(branch Branch) ([]Job, error) {
	var jobs []Job
	err := r.locked(func() error {
		var result C.holdrouter_JobListOrRefusal
		if err := r.check(C.holdrouter_try_Router_jobs(r.heap, r.handle, C.int64_t(branch), &result)); err != nil {
			return err
		}
		list, err := unwrap[C.holdrouter_JobList](result.kind == C.holdrouter_JobListOrRefusal_ok, unsafe.Pointer(&result.anon0))
		if err != nil {
			return err
		}
		jobs = listFromC(list.data, list.size, jobFromC)
		return r.check(C.holdrouter_try_drop_JobList(r.heap, list))
	})
	return jobs, err
}

type (
	status  = C.holdrouter_TryStatus
	outcome = C.holdrouter_OrderListOrRefusal
)

// report makes a call that reports an event, and returns its orders.
func (r *Router) report(call func(*outcome) status) ([]Order, error) {
	var orders []Order
	err := r.locked(func() error {
		var result outcome
		if err := r.check(call(&result)); err != nil {
			return err
		}
		list, err := unwrap[C.holdrouter_OrderList](result.kind == C.holdrouter_OrderListOrRefusal_ok, unsafe.Pointer(&result.anon0))
		if err != nil {
			return err
		}
		orders, err = r.takeOrders(list)
		return err
	})
	return orders, err
}

// takeOrders copies a list of orders out of the library, and frees it.
func (r *Router) takeOrders(list *C.holdrouter_OrderList) ([]Order, error) {
	orders := listFromC(list.data, list.size, orderFromC)
	return orders, r.check(C.holdrouter_try_drop_OrderList(r.heap, list))
}

// open allocates a router, and has build fill in its handle.
func open(build func(*Router) error) (*Router, error) {
	r := &Router{
		heap:   (*C.holdrouter_Heap)(zeroed(C.sizeof_holdrouter_Heap)),
		handle: (*C.holdrouter_Router)(zeroed(C.sizeof_holdrouter_Router)),
	}
	if err := r.locked(func() error { return build(r) }); err != nil {
		r.Close()
		return nil, err
	}
	return r, nil
}

// zeroed allocates C memory that Go can write to. C has to clear it first, or the garbage collector
// may take what was there for a Go pointer. Unlike C.calloc, C.malloc never returns nil.
func zeroed(size C.size_t) unsafe.Pointer { return C.memset(C.malloc(size), 0, size) }

// locked runs calls to the library one at a time. It stays on one thread, since that's where the
// library keeps the reason that a call stopped.
func (r *Router) locked(calls func() error) error {
	r.mutex.Lock()
	defer r.mutex.Unlock()
	if r.heap == nil {
		return ErrClosed
	}
	runtime.LockOSThread()
	defer runtime.UnlockOSThread()
	return calls()
}

// check closes the router if a call stopped, since everything in its heap is then lost.
func (r *Router) check(result status) error {
	if result == C.holdrouter_RETURNED {
		return nil
	}
	err := fmt.Errorf("%w: %s", ErrStopped, C.GoString(C.holdrouter_stopped()))
	r.free()
	return err
}

func (r *Router) free() {
	if r.heap == nil {
		return
	}
	C.holdrouter_free_heap(r.heap)
	C.free(unsafe.Pointer(r.heap))
	C.free(unsafe.Pointer(r.handle))
	r.heap, r.handle = nil, nil
}
