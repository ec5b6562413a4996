# Notes

## Open questions about the spec
None.

## Rules that must always hold
1. No school has more children than its published capacity, plus the extra seats that an officer has
   authorized on the record.
2. The match never turns my child away from a school that we preferred while it has a seat free, or
   in favor of a child with lower priority.
3. Nothing that a school is shown tells it where we ranked it. Nothing in a roster's order or paging
   tells it how my child came by their place.
4. Once my child has a place, nobody else's appeal or offer takes it away. My child moves only to a
   school that we asked for, when an officer upholds our appeal, we're first on its waiting list, or we
   undo our withdrawal.
5. Nobody changes a ranking, a capacity or a priority rule, or makes a claim, after the deadline. The
   lottery is drawn once. The match runs once, after the deadline, and nothing is given out before
   it. Its results, and the homes and claims that it used, are kept as they were.
6. Only we can rank schools or make late choices for our child, and no other family can see our
   application.
7. Every deadline that's set stays on the record, unchanged, under the name of the officer who set it.
8. Once we win an appeal that said to leave the waiting lists, no waiting list moves my child.
9. A late choice never puts a child ahead of mine at a school that we ranked on time and are still
   waiting for.
10. After a clearing, no school that we're waiting for has a vacancy, or was just given a child who
    stood behind mine.
11. A clearing overfills no school, and moves my child only to one that we prefer.
12. Only we can undo our child's withdrawal, and it gives back only the place that we last gave up.
13. Undoing a withdrawal puts my child on no waiting list, and reopens no appeal.
14. Once a match or a clearing has begun, no other write makes it fail.
15. Undoing a withdrawal leaves my child waiting only for schools that we ourselves listed above the one
    given back.
16. A home that the match used never changes, and correcting another takes nobody's place away.

## Other rules
- A data folder holds one round. Next year's starts from an empty folder.
- On a write that takes no body, the 400 for one comes after the checks on who's calling, and before any
  other 404 or any 409. `{}` may have JSON's whitespace. As on every route, a body over 64 KiB gets 413.
- A school sees only who has a place there, and not its applicants, claims, waiting list or appeals.
- A school sees its roster change after the match, but not why a child came or where one went. That
  gives some hints, which are accepted. If the match left it empty seats, a later arrival didn't rank
  it above their result. A child who takes it past its capacity won an appeal or had a withdrawal
  undone. An id shows when a child was enrolled, so a school can tell that one who was enrolled after
  the deadline never ranked it.
- Only officers enroll families and children or enter a home, so that nobody can make up an address
  or enter a child twice. A token is shown once.
- Adding a child gets 409 `already_enrolled` only if no other refusal applies, and a retry under the same
  `Idempotency-Key` gets its first answer.
- The deadline can be set to any future time until the match, even if that reopens a closed round.
  So in rule 5 it's the deadline as it then stands. Until one is set, the round is open. One that
  falls after the year 9999 in UTC gets 400 `far_deadline`. If older data has one, it's shown with
  a six-digit year until an officer sets another.
- Anyone who is signed in can read the record of deadlines. One has `reopened` just if the round was
  closed when it was set. Setting the same date again adds to the record, and a refused request or a
  retry under the same `Idempotency-Key` doesn't. Older data starts with an empty record.
- A school can change its policy until the deadline, even to a capacity of 0, and nobody is told.
- A school that hasn't published a policy by the deadline takes no part.
- A home, or a decision on a claim, can be corrected until the match. After it, a home can still be
  corrected if none of that family's children has a school in their ranking. Waiting lists use the new
  home from then on, and it moves nobody by itself.
- While a claim is pending or verified, another for that child, school and ground gets 409
  `already_claimed`, and so does verifying a rejected one. After a rejection the family may claim
  again, until the deadline. Copies in older data stay, and pending ones can be decided either way.
- A child who is enrolled after the deadline has no ranking, and gets a place only by a late choice or
  an appeal.
- After the match, the family of a child with no place can add late choices, even if it withdrew the
  child. A refusal adds none, and is the first of these that applies: 409 `not_matched`; 400 for an
  empty list, or as for a ranking; 409 `already_placed`; 409 `left_waiting_lists` if they've won an
  appeal with `leave_waiting_lists`; 409 `already_chosen` for a school in the ranking or the earlier
  late choices; 409 `too_many` beyond 30 in all. As on every route, a body that can't be read gets
  400 before any of those, and that includes one with over 30 schools.
- Wherever a rule asks which school a family ranked higher, late choices count in their order, below
  the whole ranking and above any other school. They never change `ranking` or `matched_school`.
- A child waits for each school that turned them away in the match, and for each late choice. On a
  list, those who ranked the school come before those who chose it late. Each group goes by the
  school's priorities and then the lottery. A claim that was verified for that school counts for both.
- A caller's requests for positions and waiting lists are answered one at a time. One that has waited
  30 seconds for its turn gets 429.
- Nobody moves off a waiting list until an officer admits them or runs a clearing. The move then needs
  no acceptance, so a family that would rather stay should leave the list. Leaving is final.
- A vacancy is a free seat within a school's capacity. An open appeal doesn't reserve one.
- A clearing does what admissions would, in any order, until no school had both a vacancy and a child
  waiting. It's saved whole or not at all. It goes on the record even if it moves nobody, with each
  moved child's school before and after, and that record never changes.
- The list of unplaced children leaves out one who was withdrawn and has made no late choice since,
  even if they've appealed. A withdrawal in older data isn't recognized, so that child is listed until
  their family withdraws them again.
- A family can undo a withdrawal at any time, with no officer and ahead of the waiting list. The child
  gets the place that they last gave up, with its `means`, and that counts as a move for the late choices
  and appeals made since. But if that school is in neither the ranking nor the late choices, every wait
  ends, though `late_choices` stays. Withdrawing a child who has no place gives up none, and nor did a
  withdrawal in older data. A refusal changes nothing, and is the first of these 409s that applies:
  `not_matched`, `already_placed`, `nothing_to_restore`, and `no_seat` if the school's seats, with its
  extra ones, are all taken.
- No seat is held for a withdrawn child. An undoing can take a free extra seat, whatever the place's
  `means`, and even if the officer had another child's appeal in mind.
- A family can appeal to any school, even one that it didn't list or ranked lower. The officer chooses
  whether a vacancy goes to an appeal or to the waiting list.
- When a child moves, they keep only the waiting lists and open appeals for schools that they ranked
  above the new one. A school that they didn't choose counts as below all that they did. So a waiting
  list can move a child on from a school that they won on appeal.
- If an appeal with `leave_waiting_lists` is upheld, the child comes off every waiting list in the same
  step, for good, and their other appeals follow the rule above. Otherwise the field does nothing.
  It's false if it's left out, and for older appeals.
- A dismissed appeal is final for that school. One that was withdrawn or has lapsed can be made again.
- An extra seat can be authorized only after the match. It belongs to the school and not to one
  appeal, and a waiting list never fills it. So if a child leaves a school that's over its capacity,
  another appeal, or an undone withdrawal, can take that seat with no new authorization.
- A child can have 120 claims, counting rejected ones, and 60 appeals. A name can have 400 bytes, and
  evidence, grounds or a reason 8,000. A capacity can be up to 1,000,000.
