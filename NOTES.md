# Notes

## Open questions about the spec
- **How much may a school see?** A list of applicants would give ranks away, since a child with high
  priority who isn't admitted must have preferred another school. A waiting list or an appeal would
  too. So a school sees only who has a place there, and officers check claims and hear appeals. A
  school can still see a child leave its roster, but not why or where to.
- **May a school watch its roster change after the match?** It can, and that gives some hints. If the
  match left it with empty seats, a child who arrives later didn't rank it above their result. If a
  child takes it past its capacity, they won an appeal. The alternative is to show no roster or count
  until an officer ends the appeals, which leaves schools less time to prepare.
- **May a family appeal to a school that it didn't list, or ranked lower?** Yes, to any school.
  Otherwise a child who is unplaced, or who came late, could never take a seat that's standing empty.
- **Does an appeal go ahead of the waiting list?** Yes. The spec asks only for a vacancy or an extra
  seat, so the officer chooses which of the two gets a vacancy.
- **Should a waiting list move a child on from a school that they won on appeal?** It does, if they
  ranked the list's school higher or didn't rank the other. So a family that has moved house has to
  leave its old lists, or may lose the new place unasked. The alternative is that winning an appeal
  ends every wait.
- **Once a school is over its capacity, who gets a seat that's given up?** It counts as the extra seat,
  so another appeal can take it with no new authorization, and the waiting list can't. The
  alternative is to tie each extra seat to one child, and end it when they leave.
- **May a closed round be reopened?** Yes, by an officer, until the match. So "after the deadline" in
  rule 5 means the deadline as it then stands, and the earlier one isn't kept on the record. An
  officer can read every ranking by then, so could reopen the round to favor one family. The
  alternatives are to refuse, or to publish each change with its author and reason.
- **May a school change its policy after families have ranked it?** Yes, until the deadline, even to a
  capacity of 0, and nobody is told. The alternative is an earlier deadline for schools.
- **Is there more than one round?** The spec has one deadline and one match, so a data folder holds
  one round. Next year's starts from an empty folder.

## Rules that must always hold
1. No school has more children than its published capacity, plus the extra seats that an officer has
   authorized on the record.
2. The match never turns my child away from a school that we preferred while it has a seat free, or
   in favor of a child with lower priority.
3. Nothing that a school is shown tells it where we ranked it.
4. Once my child has a place, nobody else's appeal or offer takes it away. My child moves only to a
   school that we asked for, when an officer upholds our appeal or we're first on its waiting list.
5. Nobody changes a ranking, a capacity or a priority rule, or makes a claim, after the deadline. The
   lottery is drawn once. The match runs once, after the deadline, and nothing is given out before
   it. Its results, and the homes and claims that it used, are kept as they were.
6. Only we can rank schools for our child, and no other family can see our application.

## Other rules
- Only officers enroll families and children or enter a home, so that nobody can make up an address
  or enter a child twice. A token is shown once.
- The deadline can be set to any future time until the match, even if that reopens a closed round.
  Until one is set, the round is open. One that falls after the year 9999 in UTC gets 400
  `far_deadline`.
- A school that hasn't published a policy by the deadline takes no part.
- A home, or a decision on a claim, can be corrected until the match.
- While a claim is pending or verified, another for that child, school and ground gets 409
  `already_claimed`, and so does verifying a rejected one. After a rejection the family may claim
  again, until the deadline. Copies in older data stay, and pending ones can be decided either way.
- A child who is enrolled after the deadline has no ranking, and gets a place only by appeal.
- A child waits for each school that turned them away in the match, in the match's order of priority.
- A caller's requests for positions and waiting lists are answered one at a time. One that has waited
  30 seconds for its turn gets 429.
- Nobody moves off a waiting list until an officer admits them. The move then needs no acceptance, so
  a family that would rather stay should leave the list. Leaving is final.
- When a child moves, they keep only the waiting lists and open appeals for schools that they ranked
  above the new one. A school that they didn't rank counts as below all that they did.
- A dismissed appeal is final for that school. One that was withdrawn or has lapsed can be made again.
- An extra seat can be authorized only after the match. It belongs to the school and not to one
  appeal, and a waiting list never fills it.
- A child can have 120 claims, counting rejected ones, and 60 appeals. A name can have 400 bytes, and
  evidence, grounds or a reason 8,000. A capacity can be up to 1,000,000.
