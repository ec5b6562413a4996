# Reviews
The owner has settled every question below. The bug has been mended, as have the home in question 2, and
questions 3 and 6, of the second review, and question 4 of the first. The rest stay as built.

## 2027-01-07, second review, at bbef835
**One bug was found.**

### Bug: one request from a family makes a long clearing or match fail
**Input.** Enroll 200,000 children, with 60 schools of 3,000 seats. Each child ranks 30, and all rank the
same one first. Run the match, and withdraw every eighth child. Have eight families keep asking for their
position at that first school, one request at a time each. An officer sends `POST /clearings`. A second
later, another family sends one `PUT /children/:child/ranking`, which is too late and has to be refused.

**Right answer.** The clearing gets 201, with `moved` 19,517 in this district, and the family then gets 409
`closed`. README.md says that a round takes this many children, and that "other writes wait" for the match
and for a clearing, even one of 51 seconds. A request that's refused shouldn't change anyone else's outcome.

**What it did.** The family got its 409 after 10.0 seconds. The clearing ran on for 17 to 23 seconds in
all, and then got 503 `unavailable`, "it can't be done now", and wasn't saved. That happened in three tries
of three, and again with 16 families. With the same readers and no write, it got 201. The log says "a
change wasn't saved, because it took more than 10 s and other writers that were waiting went first".

So while families are using the service, such a clearing may never go through, and one family can stop
each try on purpose. No data was lost. It passed with four readers or none, when it took under 10 seconds.
It was also seen in these two cases, on four cores like the first:
- **README.md's hardest clearing, on an idle machine.** Each of 200,000 unplaced children had 30 ranked
  schools, 30 late choices and three short appeals. One withdrawal, or one refused ranking, made it fail
  with 503 after about 49 seconds, in four tries of four. Alone, it got 201 after 56 seconds.
- **The match, on a busy machine.** With the first district and 12 other processes computing, one refused
  ranking made `POST /match` fail with 503 after 21 seconds, in two tries of two. Alone, it got 200 after 23.
  On an idle machine it took 4 to 5 seconds and passed, and README.md gives 10.

### What else was tried, on the built server
- Reads, writes, a repeated key and SIGTERM during the largest clearing, and a kill just after it.
- 200,000 children who each had a verified claim. Up to 800 families asking for positions at once, and up
  to 400 with `STET_MEMORY=4G`. The server stayed up, and other reads and writes were answered.
- About 200 single damaged bytes in the data files, and each file missing. It read the same, or refused to start.
- A data folder reached through a link, and removed, swapped or overwritten while in use. Writes got 503,
  except after overwriting in place, when it refused the next start. With a limit on file size, writes got
  507, and every one that had been accepted survived a kill.
- A body that was still arriving when the deadline passed or its token was replaced. Both were refused.
- Another child's id in the query, the body or a dotted path. HEAD, repeated and unknown fields, huge ids,
  and pages of claims with the longest escaped text. The log and the data files had no token that was looked for.

### For the owner to decide
These are in addition to the five in the review below. Each could hurt a family.

1. **A roster's ids can show that a child never ranked the school.** The first 14 hex digits of an id are
   the time of enrollment, in microseconds. Dee is enrolled after the match, and gets Ash by a late choice.
   Ash compares her id with the deadline in `GET /round`, and knows that she didn't rank it or come by the
   match. NOTES.md accepts hints from watching a roster change, but this takes one look. Is it accepted too?
2. **A family that's enrolled after the match can't have its home corrected.** Dee's is typed as 5,000 m
   from Oak, and not 500. Correcting it gets 409 `already_matched`, though the match never used it, and Oak's
   vacancy goes to Eve, at 900 m. Nor can Dee claim `in_care` (409 `closed`). Should either be allowed?
3. **A child who is entered twice can't be removed, and can take two seats.** An officer sends
   `{"name": "Ann"}` twice for one family, which ranks Oak for both. The match gives Ann both of Oak's seats,
   and Ben none. Only her family can give one up. Nor can a child's name be corrected. Should an officer be able to?
4. **A school can choose its children at the last moment.** Ann lives 100 m from Oak, and Ben 5,000 m. A
   second before the deadline, Oak moves its `site` to Ben's home, and he gets its one seat. No record is
   kept of the earlier policy. Should policies be fixed earlier than rankings, or go on a record?
5. **A school that misses the deadline can never take a child.** After the match its policy gets 409
   `closed`. An extra seat there gets 201, but an appeal for it gets 400 `unknown_school`. Should it be able to join late?
6. **A route that takes no body ignores one,** though other routes refuse an unknown field. `POST /match` with
   `{"dry_run": true}` runs the real match. An admission with `{"child": …}` admits whoever is first, and a
   withdrawal with `{"school": …}` gives up a place at another school. Should those get 400?
7. **The largest round meets two limits that README.md doesn't give.** One officer's 100,001st
   `Idempotency-Key` in a day gets 429, and enrolling 200,000 children can take 400,000 writes. And when 800
   families asked at once for their position on a list of about 200,000, 559 got 503 or 504, and the server
   reached 7.7 GB. With `STET_MEMORY=4G`, 35 of 100 got 503. Are those acceptable?

## 2027-01-07, at ad256f0
**No bug was found.**

### What was tried, on the built server
- 500 random districts against a separate model of SPEC.md and NOTES.md, with many ties and schools of
  capacity 0. Each had a match and then up to 120 withdrawals, undoings, late choices, appeals,
  admissions, clearings and restarts. Every refusal, place, list and position that was read agreed.
- 150 data folders from three older builds. Each read the same under this one, and could be worked on.
- Strangers, other families and schools on the private reads and the writes after the match. Replaced
  tokens, repeated idempotency keys, cursors from other lists, and odd names, numbers and deadlines.
- Eight matches at once, undoings racing admissions and clearings, and a second server on one folder.
- 200,000 children with the same 30 choices, at capacities from 10 to 200,000. The match and a clearing
  each took at most about 10 seconds. Killing the server during the match left none of it saved.
- A data file cut short. The server logs that, and starts from the last whole change.

### For the owner to decide
Each follows README.md, NOTES.md or the ticket, but could hurt a family. In the first three, Oak has one
seat, and Ann, Ben and Cal rank it and have priority in that order.

1. **An undoing can take the extra seat that was authorized for another child.** Ann withdraws, and a
   clearing gives Oak to Ben. Cal appeals, and an officer authorizes a seat "For Cal". Ann undoes: 204.
   Upholding Cal's appeal then gets 409 `no_seat`. So Oak is over its capacity for a child whom no
   officer chose, and Cal needs a second extra seat. Should an undoing need a vacancy?
2. **A mistaken withdrawal can still cost the place.** After that clearing, and with no extra seat,
   Ann's undoing gets 409 `no_seat`. She can't wait for Oak (`already_chosen`), and `GET /unplaced`
   leaves her out, so officers don't see that she needs a school. Her family has to appeal, choose
   other schools, or retry before the next admission. Should a seat be held for a while?
3. **Withdrawing a child who has no place can't be undone at all.** Ben is first on Oak's list, and is
   withdrawn by mistake. Undoing gets 409 `nothing_to_restore`, and choosing Oak gets `already_chosen`,
   so he's off that list for good. Should such a child get their waits back?
4. **A stopgap choice can cost a place that was won on appeal.** Ben wins Elm, which he didn't rank. He's
   withdrawn, makes a late choice of Ash, and undoes. He's back at Elm but still waits for Ash, and the
   next clearing moves him there. Should undoing end the waits that began since the withdrawal?
5. **Enough long appeals stop a clearing.** 600 children each chose one school late, and made 60 appeals
   with 8,000 bytes of grounds. The clearing got 413 `too_large`, which doesn't mention appeals, and
   moved nobody. It worked after 60 single admissions. It takes about 33,000 such appeals lapsing at
   once, so it's unlikely. Is that limit acceptable?
