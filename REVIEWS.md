# Reviews

## 2027-01-07, at ad256f0
**No bug was found.**

### What was tried, on the built server
- 500 random districts against a separate model of SPEC.md and NOTES.md, with many ties and schools of
  capacity 0. Each had a match and then up to 120 withdrawals, undoings, late choices, appeals,
  admissions, clearings and restarts. Every refusal, place, list and position that was read agreed.
- 150 data folders from three older builds. Each read the same under this one, and could be worked on.
- Strangers, other families and schools on the private reads and the writes after the match. Replaced
  tokens, repeated idempotency keys, cursors from other lists, and odd names, numbers and deadlines.
- Eight matches at once, undoings racing admissions and clearings, and a second server on one folder.
- 200,000 children with the same 30 choices, at capacities from 10 to 200,000. The match and a clearing
  each took at most about 10 seconds. Killing the server during the match left none of it saved.
- A data file cut short. The server logs that, and starts from the last whole change.

### For the owner to decide
Each follows README.md, NOTES.md or the ticket, but could hurt a family. In the first three, Oak has one
seat, and Ann, Ben and Cal rank it and have priority in that order.

1. **An undoing can take the extra seat that was authorized for another child.** Ann withdraws, and a
   clearing gives Oak to Ben. Cal appeals, and an officer authorizes a seat "For Cal". Ann undoes: 204.
   Upholding Cal's appeal then gets 409 `no_seat`. So Oak is over its capacity for a child whom no
   officer chose, and Cal needs a second extra seat. Should an undoing need a vacancy?
2. **A mistaken withdrawal can still cost the place.** After that clearing, and with no extra seat,
   Ann's undoing gets 409 `no_seat`. She can't wait for Oak (`already_chosen`), and `GET /unplaced`
   leaves her out, so officers don't see that she needs a school. Her family has to appeal, choose
   other schools, or retry before the next admission. Should a seat be held for a while?
3. **Withdrawing a child who has no place can't be undone at all.** Ben is first on Oak's list, and is
   withdrawn by mistake. Undoing gets 409 `nothing_to_restore`, and choosing Oak gets `already_chosen`,
   so he's off that list for good. Should such a child get their waits back?
4. **A stopgap choice can cost a place that was won on appeal.** Ben wins Elm, which he didn't rank. He's
   withdrawn, makes a late choice of Ash, and undoes. He's back at Elm but still waits for Ash, and the
   next clearing moves him there. Should undoing end the waits that began since the withdrawal?
5. **Enough long appeals stop a clearing.** 600 children each chose one school late, and made 60 appeals
   with 8,000 bytes of grounds. The clearing got 413 `too_large`, which doesn't mention appeals, and
   moved nobody. It worked after 60 single admissions. It takes about 33,000 such appeals lapsing at
   once, so it's unlikely. Is that limit acceptable?
