# Library Hold Router
A city library has many copies of a title, many readers waiting for it and one van. This router decides where each returned copy should go, and which branch should pull one from its shelves. It saves van trips by serving a reader at the same branch first, but it only passes over a distant reader as many times as you allow.

It's a Stet library with a Go package around it. Your circulation system reports each event, such as a request or a scan, and carries out the orders that it gets back.

## Try it
You need Stet, Go 1.24 or later, and a C compiler for cgo. These commands build the library, run a small caller on a day's events, and run the Go tests.

    stet release holdrouter.stet --lib c -o hosts/go/lib
    cd hosts/go
    go run ./cmd/desk < cmd/desk/day.txt
    go test ./...

To use the package from your own module, add `require holdrouter v0.0.0` and `replace holdrouter => PATH/hosts/go` to its go.mod. This program makes a router, and serves one request.

```go
package main

import (
	"fmt"
	"log"

	"holdrouter"
)

func main() {
	// The van drives round branches 1, 2 and 3. A reader may be passed over twice.
	router, err := holdrouter.New([]holdrouter.Branch{1, 2, 3}, 2)
	if err != nil {
		log.Fatal(err)
	}
	defer router.Close()

	const title = 7
	obey(router.Scan(100, title, 1, nil)) // Copy 100 is returned at branch 1.
	obey(router.Request(10, title, 3))    // A reader asks to pick the title up at branch 3.
	obey(router.Scan(100, title, 1, nil)) // Staff fetch copy 100, and it goes on the van.
	obey(router.Scan(101, title, 3, nil)) // Copy 101 is returned at branch 3, so the reader gets that.
	obey(router.Scan(100, title, 2, nil)) // Copy 100 is no longer needed at its next stop.
}

func obey(orders []holdrouter.Order, err error) {
	if err != nil {
		log.Fatal(err)
	}
	for _, order := range orders {
		fmt.Println(order)
	}
}
```

It prints these orders:

```text
shelve copy 100 at branch 1
pull copy 100 at branch 1 (request 10)
ship copy 100 to branch 3 (request 10)
release copy 100, last seen at branch 1 (request 10)
set aside copy 101 at branch 3 (request 10)
shelve copy 100 at branch 2
```

For a longer example, with overdue work, a suspension and a change of branch, give the caller cmd/desk/week.txt.

## What's proved
Stet proves these for every sequence of events and days, whether the router came from `New`, `Start` or `Load`.

**For a reader**
- A copy is committed to at most one request, and a request to at most one copy.
- While you're waiting with no copy, you're never passed over more than the limit.
- Only your own cancellation, loan or expiry costs you your place. A new day or a change of branch keeps your count of passes too.
- Nobody waits while a copy sits unclaimed on the open shelves.
- You have a pickup notice just when your copy is ready, after a scan at your branch.
- Your request never expires before its copy has had the whole allowance on the hold shelf.
- A suspension lasts until you resume or close the request, or its end day is reported. You have no copy meanwhile.
- Your copy stays yours until you suspend or close the request, the copy is lent, missing or overdue, or another is set aside for you first.

**For the circulation system**
- The orders alone tell you who has which copy. Even partway through them, nothing is promised twice.
- Every job is on exactly one branch's list until it ends, and no request's job is overdue after a day's report.
- A copy that's set aside stays on that branch's list, and is never free, until it's scanned, lent or missing.
- A scanned copy goes where the reference below says. Jobs are dated as it says too, and a change of branch or a new day leaves each request as it says.
- Once a router has a day, no call moves that back, or on by more than 14.
- A call is refused for the reasons in NOTES.md and no others, and then changes nothing.
- A start keeps the work that it's given, and a saved router always loads as an equal one.
- No call into the Stet library panics or loops forever, even on a router from a forged snapshot.

The exact statements are the claims in holdrouter.stet and laws.stet.

### Where the proofs stop
- They take your reports and your starting work as true, and the orders as carried out in the order given. They only know the days that you report, so allowances are counted in those.
- They end at the Stet library's exports, and assume that memory doesn't run out. It's the Go code that refuses an unknown stage or action, a negative day in a start, or a limit or count that's negative or over 2^56, and that ignores the days that a stage doesn't have.
- A move to a new router is proved to lose no job only if you give `Start` every queue and every job with no request, and it accepts them.
- The orders don't always say where a copy on the van is bound, since its reader may have changed branch.
- Nothing is proved about how long a reader waits, and three things have no limit:
  - While your copy is being pulled or is on the van, later readers may be served first, until a day finds it overdue.
  - A copy whose job has no request is idle until somebody scans it.
  - A reader who keeps changing branch, or suspending and resuming, gets a new allowance each time, and so can keep a copy from those behind. The circulation system can limit that, or cancel.

### What's only tested
- The tests check which free copy is pulled and for which waiting reader, that a count rises by exactly the number of passes, and that no order is needless or repeated.
- They check the order of a start's pulls and of a day's results, and which error a refusal has.
- They check that `Start` accepts a router's own queues and jobs, that a damaged snapshot fails its checksum, and that older snapshots load.
- All of the Go code is only tested, and so are speed and "Try it", which also has to work after `go mod vendor`.

The tests compare the router with a plain model on random work, try every one-byte forgery of a snapshot, run a simulated city until every reader is served, and call one router from several goroutines at once.

### What's checked at run time
`Load` tests a snapshot's checksum, and every rule that the proofs assume of a router. The checksum isn't a signature, so a forgery that keeps those rules is accepted.

## Reference
Branches, titles, copies and requests are your own int64 numbers. A copy is **committed** while it's promised to a request, and **free** while it's on the open shelves and promised to nobody. NOTES.md has the finer rules.

### Events and orders
| Call | Report it when |
|-|-|
| `Request(request, title, pickup)` | A reader asks for a title. They join the back of its queue. |
| `Scan(book, title, branch, home)` | A copy is in hand: returned, pulled, off the van, found or new. |
| `Suspend(request)`, `Resume(request)` | A reader goes away, or comes back. |
| `SuspendUntil(request, end)` | A reader goes away until a known day. Suspending again only replaces or removes the end. |
| `ChangePickup(request, pickup)` | A reader asks to collect their book at another branch. |
| `Cancel(request)` | A request is withdrawn, or you close one that isn't collected. |
| `Fill(request, book)` | A reader with a request borrows any copy of its title. |
| `RemoveBook(book)` | A copy is missing, withdrawn, or lent to somebody with no request. |
| `BeginDay(day, allowances)` | A day begins. Report it before that day's other events. |

| Order | What to do |
|-|-|
| `Shelve` | Put the copy on the open shelves. |
| `SetAside` | Put it on the hold shelf, and tell the reader. |
| `Pull` | Fetch it and scan it, or report it missing. With no request, it's on the hold shelf. |
| `PullFromHoldShelf` | Do the same from the hold shelf, for a reader who has changed branch. |
| `Ship` | Put it on the van, bound for the order's branch. |
| `Search` | Find it and scan it, or report it missing. It was last seen at the order's branch. |
| `Release` | Withdraw any pull slip or pickup notice. The request has lost the copy, unless the next order ships or pulls it for the same request. |

`Holds(title)` lists a title's queue, and `Jobs(branch)` lists a branch's outstanding orders.

Any number of goroutines may call a router, and their calls take turns. One call's orders can undo another's, so if several report on the same title, hold a lock of your own until each call's orders are recorded. If memory runs out, even in a call that only reads, you get `ErrStopped` and the router is closed.

### How it decides
- **A scanned copy that's committed** stays with its request. It's set aside at the pickup branch, and shipped there from any other. If it was ready, a `Release` withdraws its notice before that `Ship`, and no count of passes changes.
- **Any other scanned copy** goes to the oldest request for pickup at that branch, even one whose own copy is being pulled or is on the van. That other copy is released. With no such request, it's shipped to the oldest one that's waiting. If nobody is waiting, it's shelved, or shipped to its home if you gave one.
- **Each reader who's left waiting ahead is passed over once.** While a reader who has reached the limit is waiting, nobody behind them gets a copy.
- **A request that finds free copies** has the one with the shortest ride along the van's loop pulled.
- **A copy that's released on the open shelves** is offered to those waiting, with local readers first and the same limit. One on the van is redirected at its next scan, and one on a hold shelf gets a `Pull` with no request. Neither is offered to anyone until it's scanned, and nor is one that's being searched for.

In the tests' simulated city, allowing 3 passes takes about 2,900 van trips for 4,950 loans, where a strict queue takes 4,100.

### Changing a pickup branch
A reader can change branch at any stage, and as often as they like. They keep any copy, and any suspension with its end, and no other request changes. Naming the branch that they already have does nothing.
- **A copy that's being pulled,** from either shelf, is still pulled where it is. The job keeps its day, and there's no order.
- **A copy on the van** has no order until its next scan. Its shipment moves to the new branch's list, and is dated as a new job.
- **A copy that's ready** gets a `Release`, and then a `PullFromHoldShelf` at the old branch, so the request is `PullingFromHoldShelf`. That's a new job, and behaves like any other pull, except that the copy never becomes free.

### Jobs and days
A **job** is an outstanding order to pull, ship, set aside or search for a copy, with or without a request. It's listed at the branch that its order names, lowest copy first, so a shipment is listed at its destination. It ends when its copy is scanned, lent, missing or released, with two exceptions:
- A scan that repeats a job, with the same kind, branch and request, keeps its day.
- A copy that's released on the van keeps its job and day, for no request, unless it's missing, lent or to be searched for.

The router has no clock, so a job has the last day that you reported. If you skip a day's report, that day's jobs fall due sooner. Day 0 means no day. Jobs have it before your first report, or if their snapshot is from before days, and they take the next day that you report.

`BeginDay` takes allowances in days for a pull, the van and the hold shelf. A job is overdue once the day is at least its own plus its allowance. Requests are handled lowest title first, and then in queue order:
- **If a copy is overdue on the hold shelf,** the request expires, as if canceled.
- **If a pull or a shipment is overdue,** the copy is released, and searched for where it was last seen. The reader waits again, and any free copy is pulled as usual.
- **If a suspension ends on this day or earlier,** the request is resumed.

It returns all the releases and then the other orders, each in the order that they arose. It also returns the expired requests, so that you can tell their readers. Jobs with no request are never chased, and stay listed.

A new or started router takes any first day. After that, a day may be the same as the last or up to 14 later, so after a longer closure, report days on the way. A smaller slip, such as day 110 for 101, isn't caught, and nor is one in the first day. Only an earlier snapshot and a replay undo it.

### Saving and loading
`Save` and `Load` carry a router over a restart. The same events always give the same orders, so you can keep a log and replay what came after the last snapshot. If you roll back, a version from before days can't load a newer snapshot, and one from before `PullFromHoldShelf` can't load one that has such a pull.

### Starting from work under way
If the library already has requests, call `Start` in place of `New`, which is a start with no work. Besides the route and the limit, `Start` takes these:
- **The open requests,** each with its title, pickup branch, count of passes and stage. One that has a copy also says where that was last seen, and the `Day` of its job. One that's `Suspended` may have an end, in `Until`. A title's requests come oldest first, and titles may be mixed.
- **The free copies,** each with its title and branch, in any order. A copy that's being pulled goes with its request, and not here.
- **Any jobs with no request,** in any order, as `Jobs` lists them. They keep their days.

List each copy once. Leave out any other, such as one that's on loan, and it's routed at its next scan.

The router begins on day 0. The work that you gave has no orders and counts no passes. So the only orders that `Start` returns pull free copies for waiting readers, as after any event, title by title from the lowest number.

To change the route, stop reporting, and `Start` another router from each title's `Holds`, your own list of the free copies, and those of each branch's `Jobs` that aren't `ForRequest`. Then close the old one. If a branch leaves the route, first finish or move any work that names it, or the start is refused.

### Speed and memory
These were measured for a city with 2 million copies and 200,000 requests.

| Call | Time |
|-|-|
| An event | About a microsecond, or a few on a title with 5,000 readers waiting |
| `BeginDay` | Under a second, even if every request is due |
| `Jobs` | Under a second, even for 2 million jobs |
| `Start` | A second or two, even if all of the work is for one title |
| `Load` | About half a second, for a snapshot of 39 MB |

Four costs can grow well beyond that:
- `Load` slows with the square of one title's committed requests, to about 6 s for 50,000.
- A request slows with its title's free copies, to about 0.3 ms for 5,000 on 300 branches.
- `Start` slows with each pass that it counts. It took about 40 s with 200,000 readers waiting for one title, all its copies at one branch of four, and a limit too high to reach.
- A title is never forgotten. Even with no copies or requests, it keeps about 430 bytes, and 20 in a snapshot.

## Files
| File | What it has |
|-|-|
| holdrouter.stet | The exports, which check each report and find its title |
| laws.stet | What follows from the exports' claims, for a caller and a reader |
| stock.stet, scan.stet, day.stet | What each event, a scan and a new day do to one title |
| choices.stet | The routing rules, and a list of all that a change to one has to touch |
| pulls.stet | The pulling of free copies for readers who are waiting |
| promises.stet, stock_terms.stet | What events promise of one title, and the words that those claims use |
| start.stet | The work that a router starts from, and its checks |
| queue.stet | One title's requests, and the rules that any routing has to keep |
| orders.stet, jobs.stet | The orders and jobs, and how they have to follow each change |
| route.stet, ids.stet | The van's loop, and the kinds of number |
| proofs/ | Lemmas, and proofs that Stet has saved |
| saved/ | The types that snapshots hold, as `stet accept` recorded them |
| tests/ | The plain model, the comparison with it, and examples of starts |
| test/ | Scripts that follow "Try it" and run the Go tests, for `stet test --scripts` |
| hosts/go/ | The Go package, with its API in router.go and types.go, its caller and its tests |
