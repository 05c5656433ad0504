// This file converts between the package's types and the library's.

package holdrouter

// #include "lib/holdrouter.h"
import "C"

import (
	"fmt"
	"unsafe"
)

var routeErrors = map[C.holdrouter_BadRoute]error{
	C.holdrouter_BadRoute_empty:           ErrEmptyRoute,
	C.holdrouter_BadRoute_repeated_branch: ErrRepeatedBranch,
}

var startErrors = map[C.holdrouter_BadStart]error{
	C.holdrouter_BadStart_unknown_branch:    ErrUnknownBranch,
	C.holdrouter_BadStart_duplicate_request: ErrDuplicateRequest,
	C.holdrouter_BadStart_duplicate_book:    ErrDuplicateBook,
	C.holdrouter_BadStart_too_many_passes:   ErrBadPasses,
	C.holdrouter_BadStart_ready_elsewhere:   ErrReadyElsewhere,
	C.holdrouter_BadStart_bad_job:           ErrBadJob,
}

var refusals = map[C.holdrouter_Refusal]error{
	C.holdrouter_Refusal_unknown_branch:    ErrUnknownBranch,
	C.holdrouter_Refusal_duplicate_request: ErrDuplicateRequest,
	C.holdrouter_Refusal_unknown_request:   ErrUnknownRequest,
	C.holdrouter_Refusal_wrong_title:       ErrWrongTitle,
	C.holdrouter_Refusal_bad_day:           ErrBadDay,
	C.holdrouter_Refusal_earlier_day:       ErrEarlierDay,
	C.holdrouter_Refusal_bad_allowance:     ErrBadAllowance,
	C.holdrouter_Refusal_distant_day:       ErrDistantDay,
}

// committedStages has the stage of a request whose copy has got this far.
var committedStages = map[C.holdrouter_Progress]Stage{
	C.holdrouter_Progress_pulling:   Pulling,
	C.holdrouter_Progress_traveling: Traveling,
	C.holdrouter_Progress_set_aside: Ready,

	C.holdrouter_Progress_pulling_from_hold_shelf: PullingFromHoldShelf,
}

var progressOfStages = inverse(committedStages)

func inverse[K, V comparable](table map[K]V) map[V]K {
	result := map[V]K{}
	for key, value := range table {
		result[value] = key
	}
	return result
}

// lookUp panics if the library has gained a case that this package doesn't know. A plain lookup
// would turn a new refusal into a nil error.
func lookUp[K comparable, V any](table map[K]V, key K) V {
	value, ok := table[key]
	if !ok {
		panic(fmt.Sprintf("holdrouter: unknown case %v from the library", key))
	}
	return value
}

// unwrap returns the value in a result's union if the call succeeded, and otherwise its refusal.
func unwrap[T any](succeeded bool, union unsafe.Pointer) (*T, error) {
	if !succeeded {
		return nil, lookUp(refusals, *(*C.holdrouter_Refusal)(union))
	}
	return (*T)(union), nil
}

func startErrorFromC(failure *C.holdrouter_BadRouteOrBadStart) error {
	if failure.kind == C.holdrouter_BadRouteOrBadStart_BadRoute {
		return lookUp(routeErrors, *(*C.holdrouter_BadRoute)(unsafe.Pointer(&failure.anon0)))
	}
	return lookUp(startErrors, *(*C.holdrouter_BadStart)(unsafe.Pointer(&failure.anon0)))
}

// listFromC copies a list out of the library's memory. An empty one is nil.
func listFromC[From, To any](data *From, size C.size_t, convert func(From) To) []To {
	if size == 0 {
		return nil
	}
	list := make([]To, size)
	for i, item := range unsafe.Slice(data, size) {
		list[i] = convert(item)
	}
	return list
}

func requestFromC(request C.int64_t) Request { return Request(request) }

func orderFromC(order C.holdrouter_Order) Order {
	result := Order{Action: Action(order.action), Book: Book(order.book), Branch: Branch(order.branch)}
	if order.request.is_some {
		result.Request, result.ForRequest = Request(order.request.value), true
	}
	return result
}

func jobFromC(job C.holdrouter_Job) Job {
	return Job{Order: orderFromC(job.order), Title: Title(job.title), Day: Day(job.day)}
}

func holdFromC(hold C.holdrouter_Hold) Hold {
	result := Hold{Request: Request(hold.request), Pickup: Branch(hold.pickup), Passes: int(hold.passes)}
	switch hold.stage.kind {
	case C.holdrouter_Stage_waiting:
		result.Stage = Waiting
	case C.holdrouter_Stage_suspended:
		result.Stage, result.Until = Suspended, Day(hold.day)
	case C.holdrouter_Stage_committed:
		commitment := (*C.holdrouter_Commitment)(unsafe.Pointer(&hold.stage.anon0))
		result.Stage = lookUp(committedStages, commitment.progress)
		result.Book, result.LastSeen, result.Day = Book(commitment.book), Branch(commitment.branch), Day(hold.day)
	}
	return result
}

// isSize reports whether the library can take n as a count. Any other number would stop the call.
func isSize(n int) bool { return 0 <= n && n <= 1<<56 }

func optionalToC[T ~int64](value *T) C.holdrouter_IntOrNone {
	if value == nil {
		return C.holdrouter_IntOrNone{}
	}
	return C.holdrouter_IntOrNone{is_some: true, value: C.int64_t(*value)}
}

// A cSlice is a list that the library borrows. The header has a type for each kind of item, but cgo
// can only use those in the file that makes the calls.
type cSlice[T any] = struct {
	data *T
	size C.size_t
}

func sliceToC[T any](items []T) cSlice[T] {
	return cSlice[T]{unsafe.SliceData(items), C.size_t(len(items))}
}

func routeToC(route []Branch) cSlice[C.int64_t] {
	return cSlice[C.int64_t]{(*C.int64_t)(unsafe.SliceData(route)), C.size_t(len(route))}
}

func copiesToC(copies []FreeCopy) cSlice[C.holdrouter_FreeCopy] {
	list := make([]C.holdrouter_FreeCopy, len(copies))
	for i, free := range copies {
		list[i] = C.holdrouter_FreeCopy{book: C.int64_t(free.Book), title: C.int64_t(free.Title), branch: C.int64_t(free.Branch)}
	}
	return sliceToC(list)
}

func requestsToC(requests []OpenRequest) (cSlice[C.holdrouter_OpenRequest], error) {
	list := make([]C.holdrouter_OpenRequest, len(requests))
	for i, request := range requests {
		hold, err := holdToC(request.Hold)
		if err != nil {
			return cSlice[C.holdrouter_OpenRequest]{}, err
		}
		list[i] = C.holdrouter_OpenRequest{title: C.int64_t(request.Title), hold: hold}
	}
	return sliceToC(list), nil
}

// holdToC refuses what the library's types can't hold, and leaves the other checks to the library.
func holdToC(hold Hold) (C.holdrouter_Hold, error) {
	result := C.holdrouter_Hold{request: C.int64_t(hold.Request), pickup: C.int64_t(hold.Pickup), passes: C.int64_t(hold.Passes)}
	if !isSize(hold.Passes) {
		return result, ErrBadPasses
	}
	switch hold.Stage {
	case Waiting:
		result.stage.kind = C.holdrouter_Stage_waiting
	case Suspended:
		result.stage.kind = C.holdrouter_Stage_suspended
		result.day = C.int64_t(hold.Until)
	default:
		progress, ok := progressOfStages[hold.Stage]
		if !ok {
			return result, ErrUnknownStage
		}
		result.stage.kind = C.holdrouter_Stage_committed
		commitment := (*C.holdrouter_Commitment)(unsafe.Pointer(&result.stage.anon0))
		*commitment = C.holdrouter_Commitment{book: C.int64_t(hold.Book), branch: C.int64_t(hold.LastSeen), progress: progress}
		result.day = C.int64_t(hold.Day)
	}
	if result.day < 0 {
		return result, ErrBadDay
	}
	return result, nil
}

func jobsToC(jobs []Job) (cSlice[C.holdrouter_Job], error) {
	list := make([]C.holdrouter_Job, len(jobs))
	for i, job := range jobs {
		var err error
		if list[i], err = jobToC(job); err != nil {
			return cSlice[C.holdrouter_Job]{}, err
		}
	}
	return sliceToC(list), nil
}

// jobToC likewise refuses only what the library's types can't hold.
func jobToC(job Job) (C.holdrouter_Job, error) {
	if job.Order.Action > lastAction {
		return C.holdrouter_Job{}, ErrBadJob
	}
	if job.Day < 0 {
		return C.holdrouter_Job{}, ErrBadDay
	}
	order := C.holdrouter_Order{action: C.holdrouter_Action(job.Order.Action), book: C.int64_t(job.Order.Book), branch: C.int64_t(job.Order.Branch)}
	if job.Order.ForRequest {
		order.request = optionalToC(&job.Order.Request)
	}
	return C.holdrouter_Job{order: order, title: C.int64_t(job.Title), day: C.int64_t(job.Day)}, nil
}
