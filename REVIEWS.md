# Reviews

## 2027-01-09, of dfc8be0
**No bug found.** There are five gaps for the owner to decide, below.

### What was tried
All of it went through the Go package. The current version was a release, built as README.md says.
- **A second model,** written in Go for this review, against over 4 million random reports from 8 goroutines with their own routers. They had changes of branch at every stage, days, refusals, restarts, starts on a reordered route, limits of 0 and 2^56, and the extreme int64 numbers. Every order, expiry, queue and list agreed.
- **Snapshots.** 300 from each of five earlier versions load with the same queues, and serve new requests alike. These had no days in them. One that's cut short at any byte, doubled, padded or all zeros is refused.
- **Size.** With 2 million copies and 200,000 requests, on 90 or 300 branches, a start, a day, a list, a save and a load each took under 2 s. Barcodes and multiples of 2^32 or 2^42 as numbers made no difference. Memory stayed flat over 3 million loans, and 100,000 routers can be open at once.
- **One very long queue.** Loading took 0.2 s with 20,000 readers for one title, but 44 s with 200,000 and 2 million copies of it. No city has that queue, so it isn't counted as a bug.
- **The desk,** with CR LF, comments, no last newline, a missing argument and a number that's too large.

### Gaps for the owner to decide
Each follows a ticket, README.md or NOTES.md, but could hurt a reader. The worst is first. The inputs are lines for cmd/desk, and `day N` is short for `day N 2 4 7`.

1. **A reader whose pull is ignored can be overtaken without limit.**
   - Input: `day 1`, `scan 100 7 1`, `request 10 7 3`, requests 11 to 14 for branch 2, `day 30`, and then copies 101 to 104 scanned at 4.
   - All four are shipped to the later readers, though the limit is 2. Request 10 is first in the queue, and still has only its pull from day 1. An overdue pull stands unless a copy is free, and none ever is while others wait. Meanwhile the only other copy that can reach that reader is one returned at branch 3.
   - Should a reader with an overdue pull get the next return, from any branch?
2. **A copy can be left on a hold shelf, and on nobody's list at that branch.**
   - Input: `day 1`, `request 10 7 3`, `scan 100 7 3`, `request 11 7 3`, `pickup 10 2`, `cancel 10`, `day 100`, `jobs 3`.
   - If branch 3 didn't act on the `Ship` before the cancel, the copy is still on its hold shelf. Its last order is a bare `Release`, its list is empty, and there's never a search. Request 11 goes on waiting for a book that's at its own branch, and only branch 2 lists the shipment. The same happens if a return at branch 2 serves request 10.
   - This bears on the open question in NOTES.md. Should the old branch list the job until it has scanned the copy?
3. **A reader can keep a copy from the queue for ever.**
   - Input: `day 1`, `request 10 7 3`, `scan 100 7 3`, `request 11 7 3`. Then on days 7 and 13: `pickup 10 2`, `pickup 10 3`, `scan 100 7 3`.
   - On day 19, request 10 hasn't expired and 11 is still waiting, though the copy has never left branch 3. `suspend 10`, `resume 10` and a scan also restart the allowance. For a copy on the van, changing branch and back puts off its search in the same way.
   - Should the allowance restart only so many times?
4. **A job with no request is never chased, even while readers wait for its copy.**
   - Input: `day 1`, `request 10 7 3`, `scan 100 7 3`, `request 11 7 3`, `day 8`, `day 400`.
   - Request 10 expires on day 8, and the pull is listed. Day 400 gives no orders, and 11 is still waiting. One reader can also use up a branch's free copies this way: with three at a branch that does no pulls for six days, and a fourth further away, all three end up searched for.
   - Should a day repeat such a job, if somebody is waiting?
5. **If days go unreported, a request can expire almost as soon as it's ready.**
   - Input: `day 1`, no report of a day for six days, `request 10 7 3` and `scan 100 7 3` on the seventh, and `day 8`.
   - The request expires after one day on the hold shelf, since its job is dated day 1. The reader loses their place.
   - Should a day that comes after a gap give the newest jobs the benefit of the doubt?

## 2027-01-09, of e006f82
**No bug found.** The code is the same as above, so this review looked where that one didn't. There are three more gaps for the owner to decide, below.

### What was tried
All of it went through the Go package. The current version was a release, built as README.md says, from a copy with no git history and with spaces and an accent in its path.
- **Cities with real shelves.** In 3,000 simulated cities, staff knew only the orders and the lists, branches closed on random days, and copies were lost and found. Readers suspended, canceled, changed branch and failed to collect. Over 130,000 loans, every notice was for a copy on that reader's hold shelf, every pull named the right shelf unless the copy was lost, and every expiry came on its exact day. Nobody was left waiting at the end, except after a move to a new router (gap 6).
- **Living in a Go program.** Each call came from a new goroutine, under frequent garbage collection, signals and the CPU profiler. The answers were the same in every process, and with the race detector, `checkptr`, `cgocheck2`, and static and position-independent builds. Go could still recover from a nil pointer of its own.
- **Leaks.** Memory stayed flat over 50,000 each of saves, loads, starts, refused loads and starts, days, lists and short-lived threads.
- **Running out of memory,** at each of the library's allocations in a save, a load, a start, a day, a request and both lists. Each gave `ErrStopped`, and another router was unharmed (but see gap 8).
- **Snapshots with days in them.** 2,000 from c20c8e1, the version before changes of branch, load here and carry on alike, and so do this version's there. Two versions from before days refuse them all, though their error calls the snapshot damaged.
- **Other shapes of city,** each with 2 million copies. None of these is counted as a bug:
  - With 1.5 million titles, the router takes about 600 MB and loads in under 2 s. A list takes 40 ms, so all of 90 branches take 3 s, and all of 700 take 28 s.
  - A request slows with its title's free copies, to 0.6 ms with 5,000 of them on 300 branches.
  - A title is never forgotten. Each one that has no copies or requests left keeps about 400 bytes, and 20 in a snapshot.
- **The desk,** with a byte order mark, a zero byte, CR alone, a 50 MB line, a folder for its input, and piped into itself. It either answered correctly or stopped with an error.

### Gaps for the owner to decide
These are numbered on from the five above, which are still open, and are written in the same way.

6. **Changing the route can leave a reader waiting for ever, beside a copy that nobody is told to fetch.**
   - Input: `day 1`, `request 10 7 3`, `scan 100 7 3`, `request 11 7 3`, `day 8`. Then `Start` a router with the route 1 to 5 from `Holds(7)` and no free copies, as README.md says, and report day 400.
   - The old router listed "pull copy 100 at branch 3". The new one lists nothing and orders nothing, and 11 is still waiting. Searches are dropped in the same way.
   - README.md says to list such jobs first, but not that the caller has to see them done. With three moves each, 77 of the 3,000 cities had a reader who was never served. None did when staff finished the old router's pulls and searches.
   - Should a start take jobs with no request?
7. **One mistyped day can't be taken back.**
   - Input: `day 100`, `request 10 7 3`, `scan 100 7 3`, `request 11 7 2`, `suspend 11 130`, `scan 101 7 1`, then `day 1001` in place of `day 101`.
   - Every ready request expires and loses its place, and every suspension with an end before day 1001 is over. Day 101 is then refused, and so is each true day up to 1000, even after a save and a load.
   - Starting a new router from `Holds` lets true days in again, but the pull for 11 keeps day 1001. It isn't chased on day 200, though another copy is free. The only whole cure is an earlier snapshot and a replay.
   - Should a day be refused if it's far beyond the last one, unless the caller confirms it?
8. **A `Save` that runs out of memory loses the router that it was saving.**
   - Input: any router, with `malloc` made to fail during `Save`, `Jobs` or `Holds`.
   - The call returns `ErrStopped`, and later ones `ErrClosed`, as README.md says. These calls only read, yet everything since the last snapshot is lost unless the caller keeps a log.
   - Should the router outlast a failed call that only reads?

## What the owner decided
Gaps 1, 2, 6 and 7 have been fixed, so their inputs now give other answers. Gaps 3, 4, 5 and 8 stay, as rules in NOTES.md.
