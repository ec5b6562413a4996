# Notes

## Open questions about the spec
None.

## Rules that must always hold
1. No school has more children than its published capacity, plus the extra seats that an officer has
   authorized on the record. A waiting list or a clearing never takes one past its capacity.
2. The match never turns my child away from a school that we preferred while it has a seat free, or
   in favor of a child with lower priority.
3. Nothing that a school is shown tells it where we ranked it. Nothing in a roster's order or paging
   tells it how my child came by their place.
4. Once my child has a place, nobody else's appeal or offer takes it away. My child moves only to a
   school that we asked for, in one of three ways. An officer upholds our appeal. Or we're first on the
   waiting list of a school that we prefer, in an admission or a clearing. Or we undo our withdrawal,
   which nobody else can do, and get back only the place that we last gave up.
5. Nobody changes a ranking, a capacity or a priority rule, or makes a claim, after the deadline as it
   then stands. The lottery is drawn once. The match runs once, after the deadline, and nothing is given
   out before it. Its results, and the homes and claims that it used, never change, and correcting
   another home takes nobody's place away.
6. Only we can rank schools or make late choices for our child, and no other family can see our
   application.
7. Every deadline that's set stays on the record, unchanged, under the name of the officer who set it.
8. Once we win an appeal that said to leave the waiting lists, no waiting list moves my child.
9. A late choice never puts a child ahead of mine at a school that we ranked on time and are still
   waiting for.
10. After a clearing, no school that we're waiting for has a vacancy, or was just given a child who
    stood behind mine.
11. Undoing a withdrawal reopens no appeal, and puts my child on no waiting list. It leaves them waiting
    only for schools that we ourselves listed above the one given back.
12. Once a match or a clearing has begun, no other write makes it fail.

## Other rules

**Requests and limits**
- A data folder holds one round. Next year's starts from an empty folder.
- A token is shown once.
- On a write that takes no body, the 400 for one comes after the checks on who's calling, and before any
  other 404 or any 409. `{}` may have JSON's whitespace.
- A caller's requests for positions and waiting lists are answered one at a time. One that has waited
  30 seconds for its turn gets 429.
- A child can have 120 claims, counting rejected ones, and 60 appeals, counting those that have ended. A
  name can have 400 bytes, and evidence, grounds or a reason 8,000. A capacity can be up to 1,000,000.

**Schools**
- A school can change its policy until the deadline, even to a capacity of 0, and nobody is told. One
  that hasn't published a policy by then takes no part.
- A school sees only who has a place there, and not its applicants, claims, waiting list or appeals.
- A school sees its roster change after the match, but not why a child came or where one went. That
  gives some hints, which are accepted. If the match left it empty seats, a later arrival didn't rank
  it above their result. A child who takes it past its capacity won an appeal or had a withdrawal
  undone. An id shows when a child was enrolled, so a school can tell that one who was enrolled after
  the deadline never ranked it.

**Families and claims**
- Adding a child gets 409 `already_enrolled` only if no other refusal applies.
- A child who is enrolled after the deadline has no ranking, and gets a place only by a late choice or
  an appeal.
- When a home is corrected after the match, waiting lists use the new one from then on.
- While a claim is pending or verified, another for that child, school and ground gets 409
  `already_claimed`, and so does verifying a rejected one. After a rejection the family may claim
  again, until the deadline. If older data has such copies, the pending ones can be decided either way.

**The deadline**
- Until a deadline is set, the round is open. It can be set to any future time until the match. One that
  falls after the year 9999 in UTC gets 400 `far_deadline`. If older data has one, it's shown with a
  six-digit year until an officer sets another.
- A refused request adds nothing to the record of deadlines, and older data starts with an empty one.

**Waiting lists, late choices and clearings**
- A claim that was verified for a school counts on its waiting list, even if the child chose it late.
- Nobody moves off a waiting list until an officer admits them or runs a clearing. The move then needs
  no acceptance, so a family that would rather stay should leave the list.
- A vacancy is a free seat within a school's capacity. An open appeal doesn't reserve one, and the
  officer chooses whether it goes to an appeal or to the waiting list.
- The family of a child with no place can add late choices even if it withdrew the child. A refusal adds
  none, and is the first of these that applies: 400 for a body that can't be read or has over 30 schools;
  409 `not_matched`; 400 for an empty list, or as for a ranking; 409 `already_placed`; 409
  `left_waiting_lists` if they've won an appeal with `leave_waiting_lists`; 409 `already_chosen` for a
  school in the ranking or the earlier late choices; 409 `too_many` beyond 30 in all.
- Wherever a rule asks which school a family ranked higher, late choices count in their order, below
  the whole ranking and above any other school. They're no part of `ranking` or `matched_school`.
- When a child moves, they keep only the waiting lists and open appeals for schools that they ranked
  above the new one. So a waiting list can move a child on from a school that they won on appeal.
- A clearing goes on the record even if it moves nobody.

**Appeals and extra seats**
- A family can appeal to any school, even one that it didn't list or ranked lower.
- A dismissed appeal is final for that school. One that was withdrawn or has lapsed can be made again.
- `leave_waiting_lists` does nothing unless its appeal is upheld, and even then the child's other appeals
  are treated as in any move. It's false if it's left out, and for older appeals.
- An extra seat belongs to the school and not to one appeal. So if a child leaves a school that's over
  its capacity, another appeal can take that seat with no new authorization. An undoing can take any free
  extra seat, whatever the place's `means`, and even if the officer had another child's appeal in mind.

**Withdrawals**
- No seat is held for a withdrawn child.
- The list of unplaced children leaves out one who was withdrawn and has made no late choice since,
  even if they've appealed. A withdrawal in older data isn't recognized, so that child is listed until
  their family withdraws them again.
- A family can undo a withdrawal at any time, with no officer and ahead of the waiting list. That counts
  as a move for the late choices and appeals made since. If the school is in neither the ranking nor the
  late choices, every wait ends, though `late_choices` stays.
- Withdrawing a child who has no place gives up none, and nor did a withdrawal in older data.
- An undoing that's refused gets the first of these 409s that applies: `not_matched`, `already_placed`,
  `nothing_to_restore`, and `no_seat` if the school's seats, with its extra ones, are all taken.
