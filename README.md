# Library Hold Router
Decides where each returned book should go and which branch should pull a copy, cutting van trips without letting distant readers wait forever. It's a Stet library with a Go package around it. The circulation system reports each event, and gets back orders to shelve, set aside, pull, ship or search for a copy.

## Try it
You need Stet, Go 1.24 or later, and a C compiler for cgo.

    stet release holdrouter.stet --lib c -o hosts/go/lib
    cd hosts/go
    go run ./cmd/desk < cmd/desk/day.txt
    go test ./...

cmd/desk is a small caller, and day.txt is a day's events with comments. week.txt, beside it, has days, a suspension that ends, branches' lists, and a reader who changes branch. To use the package from your own module, add `require holdrouter v0.0.0` and `replace holdrouter => PATH/hosts/go` to its go.mod.

```go
package main

import (
	"fmt"
	"log"

	"holdrouter"
)

func main() {
	// The van drives round branches 1, 2 and 3. A reader may be passed over twice.
	route, maxPasses := []holdrouter.Branch{1, 2, 3}, 2

	// Copy 200 of title 8 is on the hold shelf for request 9, and copy 201 is on the open shelves.
	ready := holdrouter.Hold{Request: 9, Pickup: 2, Stage: holdrouter.Ready, Book: 200, LastSeen: 2}
	requests := []holdrouter.OpenRequest{{Title: 8, Hold: ready}}
	free := []holdrouter.FreeCopy{{Book: 201, Title: 8, Branch: 1}}

	router, firstOrders, err := holdrouter.Start(route, maxPasses, requests, free)
	if err != nil {
		log.Fatal(err)
	}
	defer router.Close()

	obey := func(orders []holdrouter.Order, err error) {
		if err != nil {
			log.Fatal(err)
		}
		for _, order := range orders {
			fmt.Println(order)
		}
	}

	obey(firstOrders, nil) // There are none, since nobody is waiting.

	const title = 7
	obey(router.Scan(100, title, 1, nil)) // shelve copy 100 at branch 1
	obey(router.Request(10, title, 3))    // pull copy 100 at branch 1 (request 10)
	obey(router.Scan(100, title, 1, nil)) // ship copy 100 to branch 3 (request 10)
	obey(router.Scan(101, title, 3, nil)) // release copy 100, ... and set aside copy 101 at branch 3
	obey(router.Scan(100, title, 2, nil)) // shelve copy 100 at branch 2
}
```

## Starting, and changing the route
Branches, titles, copies and requests are your own int64 numbers. To begin, call `Start` with the route, the limit and the work that's under way:
- **The open requests,** each with its title, pickup branch, count of passes and stage. One that's `Pulling`, `PullingFromHoldShelf`, `Traveling` or `Ready` also has its copy, where that was last seen, and the `Day` of its job. One that's `Suspended` may have an end, in `Until`. A title's requests come oldest first, and titles may be mixed.
- **The free copies on the open shelves,** each with its title and branch, in any order. A copy that's being pulled goes with its request, and not here.
- **Any jobs with no request,** as the last arguments, in any order. Each is a pull, a shipment or a search, as `Jobs` lists it. They give no orders, and keep their days.

List each copy once. Leave out any other, such as one that's on loan, and it's routed at its next scan.

Carry out the orders that it returns. They pull free copies for waiting readers, as after any event, title by title from the lowest number. The commitments that you gave are taken as already announced, so they have no orders and count no passes. If the work breaks a rule in NOTES.md, you get an error that says which, and no router. The router begins on day 0. `New` is the same as a `Start` with no work.

To change the route, stop reporting, and `Start` another router from each title's `Holds`, your own list of the free copies, and those of each branch's `Jobs` that aren't `ForRequest`. Then close the old one. Every reader keeps their place, count of passes, suspension and copy, with their days, and no job is lost. If a branch leaves the route, first finish or move any work that names it, or the start is refused.

## Events and orders
| Call | Report it when |
|-|-|
| `Request(request, title, pickup)` | A reader asks for a title. |
| `Scan(book, title, branch, home)` | A copy is in hand: returned, pulled, off the van, found or new. |
| `Suspend(request)`, `Resume(request)` | A reader goes away, or comes back. |
| `SuspendUntil(request, end)` | A reader goes away until a known day. Suspending again replaces or removes the end. |
| `ChangePickup(request, pickup)` | A reader asks to collect their book at another branch. |
| `Cancel(request)` | A request is withdrawn, or you close one that isn't collected. |
| `Fill(request, book)` | A reader with a request borrows any copy of its title. |
| `RemoveBook(book)` | A copy is missing, withdrawn, or lent to somebody with no request. |
| `BeginDay(day, allowances)` | A day begins. Report it before that day's other events. |

| Order | What to do |
|-|-|
| `Shelve` | Put the copy on the open shelves. |
| `SetAside` | Put it on the hold shelf, and tell the reader. |
| `Pull` | Fetch it and scan it, or report it missing. With no request, it's on the hold shelf. |
| `PullFromHoldShelf` | Fetch it from the hold shelf and scan it, or report it missing. It's for a request whose reader has changed branch. |
| `Ship` | Put it on the van, bound for the order's branch. |
| `Search` | Find it and scan it, or report it missing. It was last seen at the order's branch, and isn't free meanwhile. |
| `Release` | It's no longer held for this request, so withdraw any pull slip or pickup notice. If it has strayed from the hold shelf, or its reader has changed branch since it was set aside, the next order ships or pulls it for the same request. |

`Holds(title)` lists a title's queue, with each request's job day or end of suspension. `Save` and `Load` carry the router over a restart. Older snapshots load. A version from before days can't load a newer one, and one from before `PullFromHoldShelf` can't load one that has such a pull. The same events always give the same orders, so you can keep a log and replay what came after the last snapshot.

Any number of goroutines may call a router, and their calls take turns. One call's orders can undo another's, so if several report on the same title, hold a lock of your own until each call's orders are recorded.

## Changing a pickup branch
A reader can change branch at any stage, and as often as they like. They keep their place, their count of passes, any suspension with its end, and any copy. Naming the branch that they already have changes nothing. Otherwise:
- **A copy that's being pulled,** from either shelf, is still pulled where it is, and the job keeps its day. There's no order.
- **A copy on the van** has no order until its next scan, which redirects it. Its shipment moves to the new branch's list, with the day that a new job would have.
- **A copy that's ready** has a `Release`, which withdraws the notice, and a `PullFromHoldShelf` at the old branch, with the day that a new job would have. The request is then `PullingFromHoldShelf`.

That pull is like any other. A scan ships the copy or sets it aside, with the whole allowance again, a return at the new branch replaces it, and the pull allowance applies. But the copy never becomes free. If it's released, and isn't lent, missing or to be searched for, it has a `Pull` with no request.

## Jobs and days
A **job** is an outstanding order to pull, ship, set aside or search for a copy, with or without a request. `Jobs(branch)` lists those whose orders name that branch, lowest copy first, each with its title and day. So a shipment is listed at its destination.

A job ends when its copy is scanned, lent, missing or released. But a scan that repeats it, with the same kind, branch and request, keeps its day. And a copy that's released on the van keeps its job and day, for no request, unless it's missing, lent or to be searched for.

The router has no clock, so a job has the last day that you reported. If you never report one, nothing is chased. Day 0 means no day. Jobs have it before the first report, and so do an older snapshot's, and they take the next day that's reported.

A new or started router takes any first day. After that, a day may be the same as the last or up to 14 later, and one that's further on is refused with `ErrDistantDay`. After a longer closure, report days on the way. A smaller slip, such as day 110 for 101, isn't caught, and nor is one in a router's first day. Only an earlier snapshot and a replay undo it.

`BeginDay` takes the day's number, and allowances in days for a pull, the van and the hold shelf. A job is overdue once the day is at least its own plus its allowance. Requests are handled one at a time, lowest title first and then in queue order:
- **Overdue on the hold shelf:** the request expires, as if canceled.
- **An overdue pull, or overdue on the van:** the copy is released, and searched for where it was last seen. The reader waits again in their place, with no pass counted, and any free copy is pulled as usual.
- **A suspension whose end is this day or earlier:** the request is resumed.

It returns all the releases and then the other orders, each in the order that they arose. It also returns the expired requests, so that you can tell their readers. Jobs with no request are never chased, and stay listed.

## How it decides
- **A scanned copy that's committed** stays with its request. It's set aside at the pickup branch, and shipped there from any other. If it was ready, a `Release` withdraws its notice before that `Ship`, and no count of passes changes.
- **Any other scanned copy** goes to the oldest request for pickup at that branch, even one whose own copy is being pulled or is on the van. That other copy is released, and one on the van is redirected at its next scan. With no such request, it's shipped to the oldest one that's waiting. If nobody is waiting, it's shelved, or shipped to its home if you gave one.
- **Each reader who's left waiting ahead is passed over once.** While a reader who has reached the limit is waiting, nobody behind them gets a copy.
- **A request that finds copies on the shelves** has the one with the shortest ride along the van's loop pulled. A copy whose pull is called off is offered to those waiting, with local readers first and the same limit.

In the tests' simulated city, allowing 3 passes takes about 2,900 van trips for 4,950 loans, where a strict queue takes 4,100. With 2 million copies and 200,000 requests, an event takes about a microsecond, or a few on a title with 5,000 readers waiting, and a snapshot is 39 MB and loads in about half a second. A new day takes under a second, even if every request is due, and so does a list of 2 million jobs. Starting with that many takes a second or two, even if they're all of one title. Each pass that a start counts adds to that, so it took half a minute with 200,000 readers waiting for one title, all its copies at one branch of four, and a limit too high to reach.

## What's proved
For every sequence of events and days, whether the router came from `New`, `Start` or `Load`:
- **No double promises.** A copy is committed to at most one request, and a request to at most one copy, across all titles.
- **The orders say who has which copy.** Each commitment that begins or moves on has a `Pull`, `PullFromHoldShelf`, `Ship` or `SetAside` for the right branch, each one that ends or stops being ready has a `Release`, and no other order names a request. So a caller that only follows the orders knows who has which copy after each event. Releases come first, so even partway through one it never has a copy promised to two readers, or two copies to one. The orders don't always say where a copy is bound: if it's on the van when its reader changes branch, it has none until its next scan.
- **A reader is only sent for a copy that's there.** `SetAside` is only ordered for the copy that has just been scanned, at the reader's pickup branch. After every event, a reader has a notice if the router has their request as ready, and only then. So the notice is withdrawn if the copy is scanned at another branch, or the reader changes branch.
- **Passing over is limited while you have no copy.** Whenever a later request gains a copy, and you're left with none and aren't suspended, your count rises. It never falls, and never exceeds the limit.
- **Places are kept.** A new request goes to the back, and only its own `Cancel`, `Fill` or expiry takes it out. Nothing reorders a queue, so suspending a request never loses its place.
- **Suspension holds.** A request is suspended from its `Suspend` until it's resumed or closed, or a day that's at least its end is reported, and at no other time. Meanwhile it has no copy, and only suspending it again changes its end.
- **Your copy stays yours** until you suspend or close the request, the copy is lent or missing, its job is overdue on a new day, or another is set aside for you before it arrives.
- **Changing your pickup branch keeps your place, your count of passes and your copy.** No other request changes at all. Your request and its orders are just as "Changing a pickup branch" says.
- **No copy sits unclaimed on the open shelves.** While anybody is waiting for a title, each copy of it there is being pulled. A copy counts as there from its `Shelve` order until it's next scanned, lent, missing or searched for. A scanned copy is only shelved or sent home if nobody is waiting.
- **A copy that's set aside stays on that branch's list until it's scanned, lent or missing,** and is never free meanwhile. If its request loses it, it's ordered pulled, or searched for if its pull was overdue.
- **A scanned copy goes to the reader that "How it decides" says.**
- **A request never expires early.** It expires when you report a day that's at least the whole allowance after its copy was set aside, and only then. The allowance runs from the last day that you had reported at that time, or from the day given to `Start`. With neither, it runs from the next day that you report.
- **Unless your request expires, a new day keeps your place and your count of passes.** If your pull or shipment is overdue, you may be left waiting again. Each request is left as "Jobs and days" says, and each copy that's released is pulled from the hold shelf or searched for.
- **Once a router has a day, no call moves that back, or on by more than 14.**
- **After a day's report, no request has an overdue job,** by that report's allowances.
- **Every job is on exactly one branch's list until it ends,** and no copy has two. Jobs begin, move, end and are dated as "Jobs and days" and "Changing a pickup branch" say, and a list has the lowest copy first.
- **Refusals are exact.** A report, a list or a start is refused for the reasons in NOTES.md and no others, and then changes nothing.
- **A start keeps what it's given.** Each request has its place, and its suspension or copy, with its day. Its count of passes only changes if it was waiting and a later request gains a copy. The open shelves have just the copies that were listed as free or `Pulling`, and the jobs with no request are just those that were listed, with their days. Each order pulls a free copy for a reader who was waiting for its title, and each such commitment has its order.
- **Moving to a new router loses no job,** if you give `Start` every queue and every job with no request, and it accepts them.
- **A restart loses nothing.** What `Save` returns always loads, as an equal router.
- **No call into the Stet library panics or loops forever,** even on a router from a forged snapshot.

**Where the proofs stop:**
- They take the reports and the starting work as true, and the orders as carried out in the order that the router gave them. They only know the days that you report, so if you skip one, that day's jobs are dated earlier and fall due sooner.
- Nothing is proved about how long a reader waits, and in these cases there's no limit:
  - While your copy is being pulled or is on the van, any number of later readers may be served first. That ends once a day finds its job overdue.
  - A copy whose job has no request, such as one that's released on the van or the hold shelf, or searched for, is idle until it's scanned.
  - A reader who keeps changing branch, or suspending and resuming, restarts their allowance each time, and so can keep a copy from those behind.
- They assume that memory doesn't run out. If it did, even a call that only reads would return `ErrStopped` and close the router.
- They end at the Stet library's exports. It's the Go code that refuses an unknown stage or action, a negative day in a start, or a limit or count that's negative or over 2^56, and that ignores the days that a stage doesn't have.

**Only tested:** which free copy is pulled and for which waiting reader, the order of a start's pulls, the order in which a day handles requests and lists its orders and expired requests, that a router's own `Holds` and jobs are accepted by `Start`, that a count rises by exactly the number of passes, that no needless or repeated order is given, which error a refusal has, that a damaged snapshot fails its checksum, that snapshots from earlier versions load, that "Try it" works on a fresh copy and after `go mod vendor`, speed, and all of the Go code. The tests compare the router with a plain model on random starts, events and days, try every one-byte forgery of a snapshot, run a simulated city until every reader is served, and report, change branches, list, save and close from several goroutines at once.

**Checked at run time:** `Load` tests a snapshot's checksum, and all that the proofs assume of a router: the rules on commitments, counts, jobs and free copies, that a ready copy is at its pickup branch, that its route is valid and has every branch that it mentions, and that each request and copy is filed under its title. The checksum isn't a signature, so a forgery that keeps those rules is accepted.

## Files
| File | What it has |
|-|-|
| holdrouter.stet | The exports, which check each report and find its title |
| stock.stet | The routing of one title's copies |
| start.stet | The work that a router starts from, and its checks |
| scan.stet | Where a scanned copy goes |
| stock_terms.stet, promises.stet | The spec functions that its claims use |
| choices.stet | The routing rules: which reader gets a copy, and which free copy is pulled |
| pulls.stet | The pulling of free copies for readers who are waiting |
| day.stet | What a new day does to one title |
| jobs.stet | Jobs and allowances, and how jobs have to follow the orders |
| queue.stet | One title's requests, and the rules that any routing has to keep |
| orders.stet | The orders, and what they have to announce |
| route.stet, ids.stet | The van's loop, and the kinds of number |
| laws.stet | What follows from the exports' claims, for a caller and a reader |
| proofs/ | Lemmas for `Stock.fill`, a start, a day and the laws, and proofs that Stet has saved |
| saved/ | The types that snapshots hold, as `stet accept` recorded them. A release needs it up to date |
| test/readme.sh | Follows "Try it" on a fresh copy. `stet test --scripts` runs it |
| tests/ | The plain model, the comparison with it, and examples of starts |
| hosts/go/ | The Go package, its caller and its tests, which test/hosts.sh runs |
