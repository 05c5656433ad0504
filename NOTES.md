# Notes

## Open questions
None.

## Rules that must always hold
1. A copy is never promised to two readers.
2. A request never has two copies.
3. I'm never passed over for someone nearer more than the allowed number of times.
4. Suspending my request never loses my place, and nor does anything else until I borrow the book, cancel, or let my request expire.
5. I'm never left waiting while a copy sits unclaimed on a shelf.
6. A report that's refused changes nothing.
7. Every commitment that begins or ends is announced by an order, and an event's releases come before its other orders. Those that a router starts with are taken as already announced.
8. Once I suspend my request, I'm given no copy until I resume it, or a report of its end day or a later one does.
9. A saved router loads as it was. Any snapshot that loads keeps these rules, and no later report stops the router.
10. A snapshot that an earlier version saved still loads, with every place and count of passes.
11. I can build a release of the router from a fresh copy and use it, just as README.md says.
12. I'm only told that my copy is ready once it has been scanned at my pickup branch.
13. If my copy leaves the hold shelf and is scanned at another branch, my notice is withdrawn and the copy is still mine.
14. Moving to a new router keeps my place, my count of passes, my suspension and my copy, with their days.
15. A router that's started from work under way keeps every rule that any other router keeps.
16. My request never expires until my copy has been on the hold shelf for the whole allowance.
17. Unless my request expires, a new day never costs me my place or a pass.
18. Every job is on exactly one branch's list until it ends, and no copy has two.
19. Changing my pickup branch never costs me my place, a pass or my copy.
20. Changing my pickup branch never changes another reader's place, passes or copy.
21. After a day's report, no request has an overdue job.
22. A copy that's set aside stays on that branch's list until it's scanned, lent or missing, and is never free meanwhile.
23. Moving to a new router loses no job.

## Other rules
- "Nearer" means picking up at the branch where the copy is. Nobody is passed over for any other reader, even one that the van reaches first. The van's route only decides which branch pulls.
- A request is passed over when a copy is committed to a later one while it's waiting. That isn't counted while it's suspended or has a copy of its own, even if that copy later goes missing.
- The caller says with each scan whether a copy that nobody wants goes home. With no home it's shelved where it is.
- A router's route and limit stay as they were when it was made, and a snapshot keeps both.
- A start is refused if `New` would refuse its route or limit, a branch is off the route, a request or a copy is listed twice under any titles, a count of passes is negative or above the limit, a stage is unknown, a job's day or a suspension's end is negative, a ready copy was last seen away from its pickup branch, or one of its jobs names a request or isn't a pull, shipment or search. If several are wrong, it gives any one of their errors.
- A start ignores the copy and branch of a waiting or suspended request, and any day that a request's stage doesn't have, even a negative one. The commitments that it's given have no orders and count no passes. Its only orders pull free copies for waiting readers, as after any event, title by title from the lowest number.
- The jobs with no request that a start is given have no orders, keep their days, and behave like any such job. A `PullFromHoldShelf` among them is listed as a `Pull`, which means the same with no request. A job only names a request if `ForRequest` is set.
- A request can be suspended at any stage. Its copy is released, even from the hold shelf, and its count of passes stays.
- A reader can change their pickup branch at any stage, and as often as they like. A suspension stays, with its end. Naming the branch that they already have changes nothing.
- After a change of pickup branch, a pull from either shelf stands, with its day. A copy on the van gets no order until its next scan, even if it was last seen at the new branch, and its shipment moves to the new branch's list with a new job's day.
- A change of pickup branch withdraws the notice of a copy on the hold shelf, and has it pulled from there for the same request, as a new job. Changing back doesn't restore the notice until the copy is scanned. If it's released first, and isn't lent, missing or to be searched for, it's pulled with no request, as a new job. A shipment that an older snapshot has in its place stays a shipment.
- A reader who changes branch, or suspends and resumes, gets a new allowance each time. The circulation system can limit that, or cancel.
- A copy that's released on the van or the hold shelf, and left with no request, isn't offered to anyone until its next scan, and nor is one that's being searched for. Meanwhile it has a job with no request, which a snapshot from before days doesn't have.
- A job with no request is listed, and never chased.
- Only a scanned copy replaces a reader's pull from afar. One that's freed on the shelves of their own branch doesn't, so the van still makes the trip.
- A return replaces a pull even at the same branch. That saves no trip, and counts as a pass for those waiting ahead, who are passed over again if the freed copy goes to another reader there.
- A reader who resumes, or whose copy goes missing, doesn't take a copy that's already committed to a later request.
- Every commitment ends with a `Release` order, even when its reader borrows the copy. A request only keeps a released copy if that has left the hold shelf, as in rule 13, or is to leave it for a new pickup branch. That `Release` comes before the `Ship` or `PullFromHoldShelf`, and changes no count of passes.
- Scanning a committed copy again at the same branch repeats its `Ship` or `SetAside`, so the caller shouldn't send a second notice for it.
- Among copies that are equally near, the one with the lowest number is pulled.
- Suspending again only replaces or removes the end. An end of 0 is no end, and one that has already come takes effect at the next report of a day. Resuming a request that isn't suspended, and removing an unknown copy, do nothing.
- A report is refused if it names a branch that's off the route, opens a request that's already open, or names one that isn't. So is a suspension with a negative end, and a list for a branch that's off the route.
- A day is refused if it or an allowance is below 1, or it's before the last one reported or more than 14 after it. A new or started router takes any first day, and so does a snapshot that has had none.
- A job has the last day reported, even if days were skipped.
- Only the allowances in a day's own report count, however old the job is. Reporting the same day again chases whatever is overdue by then.
- A job that a start was given keeps its day, even if that's after the next one reported.
- A copy is refused under a second title, until `RemoveBook` or `Fill` has taken it from the first.
- The van's route lists each branch once, and has at least one.
- Running out of memory closes the router, even in a call that only reads.
- cmd/desk stops at the first line that's refused, or that it can't read whole or print, and exits with 1.
