# Notes

## Open questions
1. **Should a new router be told which copies are already on the hold shelves?** There's no call for that, at the first start or when a new branch needs a new router. If requests 10 and 11 both pick up at branch 3, and copy 100 is on its hold shelf for 11, scanning it sets it aside for 10, and both readers have a notice. The way round is to report and suspend every request, resume each one that has a copy on the hold shelf and scan that copy, and then resume the rest, oldest first. The alternative is a call that restores a `Hold`, with its count of passes.
2. **Should the router keep track of a released copy until its next scan?** Today it doesn't, and `Holds` doesn't show one. If the slip for a copy on the hold shelf is lost, the copy stays there while readers wait, and only the caller can notice. A reader who suspends and resumes before that scan has another copy sent from afar. The same goes for an overdue pull that's reported missing, though the copy is still on its shelf. The alternative is to list such copies, so that staff can chase them.
3. **Should a copy that leaves the hold shelf withdraw its pickup notice?** If it's scanned at another branch, it's shipped back with no `Release`, so the notice stands unless the caller acts on that `Ship`. The alternative is a `Release` and then the `Ship`.
4. **Should a copy that's freed at a reader's own branch replace their pull from afar?** Only a scanned copy does. If a `Cancel` frees a copy on branch 3's shelves while branch 1 has yet to pull for a reader at 3, the van still makes the trip. The alternative is to call that pull off.
5. **Should a return replace a pull at the same branch?** It does, which saves no trip, and counts as a pass for those waiting ahead. If the freed copy then goes to another reader there, one return has cost them two passes, so the van is sent sooner than it need be. The alternative is to leave such a pull alone.

## Rules that must always hold
1. A copy is never promised to two readers.
2. A request never has two copies.
3. I'm never passed over for someone nearer more than the allowed number of times.
4. Suspending my request never loses my place, and nor does anything else until I borrow the book or cancel.
5. I'm never left waiting while a copy sits unclaimed on a shelf.
6. A report that's refused changes nothing.
7. Every commitment that begins or ends is announced by an order, and an event's releases come before its other orders.
8. Once I suspend my request, I'm given no copy until I resume it.
9. A saved router loads as it was. Any snapshot that loads keeps these rules, and no later report stops the router.
10. A snapshot that an earlier version saved still loads, with every place and count of passes.
11. I can build a release of the router from a fresh copy and use it, just as README.md says.
12. I'm only told that my copy is ready once it has been scanned at my pickup branch.

## Other rules
- "Nearer" means picking up at the branch where the copy is. Nobody is passed over for any other reader, even one that the van reaches first. The van's route only decides which branch pulls.
- A request is passed over when a copy is committed to a later one while it's waiting. That isn't counted while it's suspended or has a copy of its own, even if that copy later goes missing.
- The caller says with each scan whether a copy that nobody wants goes home. With no home it's shelved where it is.
- A router's route and limit stay as they were when it was made, and a snapshot keeps both. A new router can be filled from `Holds`, which keeps places but not counts of passes. Its suspensions and copies have to be reported again.
- A request can be suspended at any stage. Its copy is released, even from the hold shelf, and its count of passes stays.
- A copy that's released on the van or the hold shelf isn't offered to anyone until its next scan.
- A reader who resumes, or whose copy goes missing, doesn't take a copy that's already committed to a later request.
- Every commitment ends with a `Release` order, even when its reader borrows the copy.
- Scanning a committed copy again repeats its order, so the caller shouldn't send a second notice for it.
- Among copies that are equally near, the one with the lowest number is pulled.
- Suspending twice, resuming a request that isn't suspended, and removing an unknown copy do nothing.
- A report is refused if it names a branch that's off the route, opens a request that's already open, or names one that isn't.
- A copy is refused under a second title, until `RemoveBook` or `Fill` has taken it from the first.
- The van's route lists each branch once, and has at least one.
- cmd/desk stops at the first line that's refused, or that it can't read whole or print, and exits with 1.
