package holdrouter

// #include "lib/holdrouter.h"
import "C"

import (
	"errors"
	"fmt"
)

// These are the circulation system's own numbers. The router only compares them.
type (
	Branch  int64
	Title   int64
	Request int64
	Book    int64 // One physical copy of a title.
)

// A Day is the caller's own number for a day. They count from 1, and 0 means no day.
type Day int64

// An Action is what an Order asks for.
type Action uint8

const (
	// Shelve puts the copy on the open shelves at the branch.
	Shelve Action = C.holdrouter_Action_shelve
	// SetAside puts the copy on the branch's hold shelf. Tell the reader.
	SetAside Action = C.holdrouter_Action_set_aside
	// Pull has the copy fetched from the branch's open shelves, and scanned. With no request, it's
	// a copy that was released on the hold shelf.
	Pull Action = C.holdrouter_Action_pull
	// Ship puts the copy on the van, bound for the branch.
	Ship Action = C.holdrouter_Action_ship
	// Release says that the copy is no longer held for the request, so withdraw any pull slip or
	// pickup notice. If it's on the van, it's redirected at its next scan. A copy that has strayed
	// from the hold shelf, or whose reader has changed branch since it was set aside, is released
	// too, and the next order ships or pulls it for the same request.
	Release Action = C.holdrouter_Action_release
	// Search has the copy found and scanned, or reported missing. The branch is where it was last
	// seen, and it's never for a request.
	Search Action = C.holdrouter_Action_search
	// PullFromHoldShelf has the copy fetched from the branch's hold shelf, and scanned. It's always
	// for a request, whose reader has changed branch.
	PullFromHoldShelf Action = C.holdrouter_Action_pull_from_hold_shelf

	// The library numbers its actions from 0 to this, and can't be given any other.
	lastAction = PullFromHoldShelf
)

// An Order is something for the circulation system to do with a copy.
type Order struct {
	Action     Action
	Book       Book
	Branch     Branch
	Request    Request // Only set if ForRequest is.
	ForRequest bool
}

var actionFormats = map[Action]string{
	Shelve:   "shelve copy %d at branch %d",
	SetAside: "set aside copy %d at branch %d",
	Pull:     "pull copy %d at branch %d",
	Ship:     "ship copy %d to branch %d",
	Release:  "release copy %d, last seen at branch %d",
	Search:   "search for copy %d at branch %d",

	PullFromHoldShelf: "pull copy %d from the hold shelf at branch %d",
}

func (o Order) String() string {
	text := fmt.Sprintf(actionFormats[o.Action], o.Book, o.Branch)
	if o.ForRequest {
		text += fmt.Sprintf(" (request %d)", o.Request)
	}
	return text
}

// A Job is an order that has yet to be carried out. It belongs to the branch that the order names.
type Job struct {
	Order Order
	Title Title
	Day   Day // When it was ordered.
}

// Allowances are how many days a request's job may take before it's overdue.
type Allowances struct {
	Pull, Van, HoldShelf int64
}

// A Stage is how far a request has got.
type Stage uint8

const (
	Waiting   Stage = iota // It has no copy yet.
	Suspended              // It keeps its place, and is given no copy.
	Pulling                // Its copy has to be fetched from the open shelves.
	Traveling              // Its copy has been shipped.
	Ready                  // Its copy is on the hold shelf.

	// PullingFromHoldShelf means that its reader changed branch once it was Ready, so its copy has to
	// be fetched from the hold shelf where it was last seen.
	PullingFromHoldShelf
)

// A Hold is an open request.
type Hold struct {
	Request  Request
	Pickup   Branch
	Passes   int // How often it has been passed over.
	Stage    Stage
	Book     Book   // Only set if HasBook is true.
	LastSeen Branch // Where Book was last scanned.
	Day      Day    // The day of Book's job.
	Until    Day    // When its suspension ends, if it's Suspended.
}

// HasBook reports whether a copy is committed to the request.
func (h Hold) HasBook() bool { return h.Stage != Waiting && h.Stage != Suspended }

// An OpenRequest is a request that a router starts with. Book, LastSeen and Day are ignored if
// it's Waiting or Suspended, and Until is ignored unless it's Suspended.
type OpenRequest struct {
	Title Title
	Hold
}

// A FreeCopy is a copy that's on the open shelves at a branch, and isn't committed to a request.
type FreeCopy struct {
	Book   Book
	Title  Title
	Branch Branch
}

// A call that returns one of these has changed nothing.
var (
	ErrEmptyRoute       = errors.New("holdrouter: the van's route has no branches")
	ErrRepeatedBranch   = errors.New("holdrouter: a branch is on the van's route twice")
	ErrBadMaxPasses     = errors.New("holdrouter: the allowed number of passes is out of range")
	ErrUnknownBranch    = errors.New("holdrouter: the branch isn't on the van's route")
	ErrDuplicateRequest = errors.New("holdrouter: the request is already open")
	ErrUnknownRequest   = errors.New("holdrouter: the request isn't open")
	ErrWrongTitle       = errors.New("holdrouter: the copy belongs to another title")
	ErrDuplicateBook    = errors.New("holdrouter: a copy is listed twice")
	ErrBadPasses        = errors.New("holdrouter: a count of passes is negative or above the limit")
	ErrUnknownStage     = errors.New("holdrouter: a request's stage is unknown")
	ErrReadyElsewhere   = errors.New("holdrouter: a ready copy was last seen away from its pickup branch")
	ErrBadJob           = errors.New("holdrouter: a job names a request, or isn't a pull, shipment or search")
	ErrBadDay           = errors.New("holdrouter: a day is out of range")
	ErrEarlierDay       = errors.New("holdrouter: the day is before the last one reported")
	ErrDistantDay       = errors.New("holdrouter: the day is more than 14 after the last one reported")
	ErrBadAllowance     = errors.New("holdrouter: an allowance is below 1")
	ErrBadSnapshot      = errors.New("holdrouter: the snapshot is damaged")
	ErrClosed           = errors.New("holdrouter: the router is closed")
)

// ErrStopped means that the library hit a bug or ran out of memory. The router is then closed.
var ErrStopped = errors.New("holdrouter: the library stopped")
