# Notes

## Open questions
- **Who counts as "nearer"?** Taken to mean a reader who picks up at the branch where the copy is. Any other reader needs a van trip however close they are, so nobody is passed over for them. The van's route only decides which branch pulls.
- **What counts as being passed over?** A copy is committed to a later request while yours is waiting for one. It isn't counted while your request is suspended or has a copy of its own, even if that copy later goes missing.
- **Does a copy that nobody wants go home?** The caller says, with each scan. With no home it's shelved where it is.

## Rules that must always hold
1. A copy is never promised to two readers.
2. A request never has two copies.
3. I'm never passed over for someone nearer more than the allowed number of times.
4. Suspending my request never loses my place, and nor does anything else until I borrow the book or cancel.
5. I'm never left waiting while a copy sits unclaimed on a shelf.
6. A report that's refused changes nothing.
