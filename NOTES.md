# Notes

## Open questions
None.

## Rules that must always hold
1. A copy is never promised to two readers, and a request never has two copies.
2. I'm never passed over for someone nearer more than the allowed number of times.
3. I keep my place until I borrow the book, cancel, or let my request expire. Suspending, a new day, changing my pickup branch and moving to a new router all keep my count of passes too. The last two also keep my copy, and a move keeps my suspension and my days.
4. Changing my pickup branch never changes another reader's place, passes or copy.
5. I'm never left waiting while a copy sits unclaimed on a shelf.
6. Once I suspend my request, I'm given no copy until I resume it, or a report of its end day or a later one does.
7. I'm only told that my copy is ready once it has been scanned at my pickup branch. If it's then scanned at another branch, my notice is withdrawn and the copy is still mine.
8. My request never expires until my copy has been on the hold shelf for the whole allowance.
9. Every commitment that begins or ends is announced by an order, and an event's releases come before its other orders. Those that a router starts with are taken as already announced.
10. Every job is on exactly one branch's list until it ends, and no copy has two. Moving to a new router loses none.
11. A copy that's set aside stays on that branch's list until it's scanned, lent or missing, and is never free meanwhile.
12. After a day's report, no request has an overdue job.
13. A report that's refused changes nothing.
14. A saved router loads as it was. One that an earlier version saved still loads, with every place and count of passes.
15. A router that's started from work under way, or loaded from any snapshot, keeps all of these rules, and no later report stops it.
16. I can build a release of the router from a fresh copy and use it, just as README.md says.

## Other rules
### Routing
- "Nearer" means picking up at the branch where the copy is. Nobody is passed over for any other reader, even one that the van reaches first. The van's route only decides which branch pulls.
- A request isn't passed over while it's suspended or has a copy of its own, even if that copy later goes missing.
- Among copies that are equally near, the one with the lowest number is pulled.
- Only a scanned copy replaces a reader's pull from afar. One that's freed on the shelves of their own branch doesn't, so the van still makes the trip.
- A return replaces a pull even at the same branch. That saves no trip, and counts as a pass for those waiting ahead, who are passed over again if the freed copy goes to another reader there.
- A reader who resumes, or whose copy goes missing, doesn't take a copy that's already committed to a later request.
- A commitment ends with a `Release` even when its reader borrows the copy.
- Scanning a committed copy again at the same branch repeats its `Ship` or `SetAside`, so the caller shouldn't send a second notice for it.

### Suspensions, branches and days
- A request can be suspended at any stage. Its copy is released, even from the hold shelf.
- An end of 0 is no end, and one that has already come takes effect at the next report of a day.
- Resuming a request that isn't suspended, and removing an unknown copy, do nothing.
- A reader whose copy is on the van has no notice until its next scan, even if they change to the branch where it was last seen. Nor does changing back to the branch where it was set aside restore a notice before a scan.
- Only the allowances in a day's own report count, however old the job is. Reporting the same day again chases whatever is overdue by then.

### Starts and snapshots
- A router's route and limit stay as they were when it was made, and a snapshot keeps both.
- A start ignores the copy and branch of a waiting or suspended request, and any day that a request's stage doesn't have, even a negative one.
- A job that a start was given keeps its day, even if that's after the next one reported.
- A job only names a request if `ForRequest` is set. A start takes a `PullFromHoldShelf` that doesn't, and lists it as a `Pull`, which means the same with no request.
- A snapshot from before days has no jobs with no request. One from before `PullFromHoldShelf` may have a shipment in place of such a pull, and that stays a shipment.

### Refusals
- A report is refused if it names a branch that's off the route, opens a request that's already open, or names one that isn't. So is a suspension with a negative end, and a list for a branch that's off the route.
- A copy is refused under a second title, until `RemoveBook` or `Fill` has taken it from the first.
- A day is refused if it or an allowance is below 1, or it's outside the range in README.md's "Jobs and days". A snapshot that has had no day takes any first one, as a new router does.
- `New` is refused if its route is empty or repeats a branch, or its limit is negative or over 2^56.
- A start is refused if `New` would refuse its route or limit, a branch is off the route, a request or a copy is listed twice under any titles, a count of passes is negative or above the limit, a stage is unknown, a job's day or a suspension's end is negative, a ready copy was last seen away from its pickup branch, or one of its jobs names a request or isn't a pull, shipment or search. If several are wrong, it gives any one of their errors.
- cmd/desk stops at the first line that's refused, or that it can't read whole or print, and exits with 1.
