# School Place Matcher

An HTTP admissions service for a school district. Schools publish their capacities and priority
rules, families rank schools, and after the deadline an officer matches them by deferred acceptance.
Appeals, late choices and waiting lists then fill free seats without displacing anyone. SPEC.md is
the brief, and NOTES.md has the decisions that it left open.

## Running it

    stet build
    OFFICER_TOKENS=olga:replace-this-with-a-long-random-token tmp/main

`OFFICER_TOKENS` lists the officers as `name:token` pairs, separated by commas. `HOST`, `PORT` and
`DATA` default to 127.0.0.1, 8080 and the folder data/. This runs a small round from another shell:

```sh
api() { curl -s -X "$2" "127.0.0.1:8080$3" -H "Authorization: Bearer $1" --json "${4:-}"; echo; }
field() { python3 -c "import json, sys; print(json.load(sys.stdin)['$1'])"; }
olga=replace-this-with-a-long-random-token

oak=$(api $olga POST /schools '{"name": "Oak"}')
school=$(echo "$oak" | field id) office=$(echo "$oak" | field token)
api $office PUT /schools/$school/policy \
  '{"capacity": 30, "site": {"east": 500, "north": 900}, "priorities": ["sibling", "distance"]}'

ames=$(api $olga POST /families '{"name": "Ames", "home": {"east": 200, "north": 500}}')
family=$(echo "$ames" | field id) parent=$(echo "$ames" | field token)
ann=$(api $olga POST /families/$family/children '{"name": "Ann"}' | field id)
api $parent PUT /children/$ann/ranking "{\"schools\": [\"$school\"]}"

api $olga PUT /round "{\"deadline\": \"$(date -u -d '+3 seconds' +%FT%TZ)\"}"
sleep 3
api $olga POST /match
api $parent GET /children/$ann
api $office GET /schools/$school/roster
```

## The API
Every request has a bearer token. A family reaches only its own children, and a school only its own
policy, roster and seats. An error is `{"error": code, "message": text}`. A list is `{"items", "next"}`,
and takes `?limit=` (up to 1,000) and `?from=`, which is the last page's `next`. A write that repeats
an `Idempotency-Key` header within a day gets its first answer, and isn't done again. Each caller can use
100,000 keys in a day, and a new one then gets 429. A body over 64 KiB gets 413. A write that has no body in
this table takes only an empty one or `{}`, and anything else gets 400 `unexpected_body`.

| Route | Who | Body, or what it does |
|-|-|-|
| `GET /me`, `/round`, `/schools`, `/schools/:school` | all | The caller, the deadline and lottery, and the policies |
| `POST /schools` | officer | `{name}`. Returns its `id` and `token` |
| `POST /families` | officer | `{name, home}`. Returns its `id` and `token` |
| `PUT /families/:family` | officer | `{name, home}`. After the match, a new home gets 409 `already_matched` if any of its children has a school in their ranking |
| `POST /families/:family/children` | officer | `{name}`. Exactly the name of another child in that family gets 409 `already_enrolled`. Another spelling, or a second family, isn't caught |
| `POST /accounts/:id/token` | officer | Replaces a family's or a school's token |
| `GET /families`, `/children` | officer | Every family, and every application with its result |
| `GET /families/:family`, `/children/:child` | family, officer | One of those |
| `PUT /round` | officer | `{deadline}`, in RFC 3339 |
| `GET /round/deadlines` | all | Every deadline that was set, oldest first, as `{deadline, by, at, reopened}` |
| **Before the deadline** | | |
| `PUT /schools/:school/policy` | school | `{capacity, site, priorities}` |
| `PUT /children/:child/ranking` | family | `{schools}`, with the first choice first |
| `POST /children/:child/claims` | family | `{school, ground, evidence}` |
| **Claims and the match** | | |
| `GET /children/:child/claims` | family, officer | A child's claims |
| `GET /claims` | officer | The pending ones, or `?status=` |
| `POST /claims/:id/decision` | officer | `{status, reason}`: `verified` or `rejected` |
| `POST /match` | officer | Runs the match, once the deadline has passed and no claim is pending |
| **After the match** | | |
| `GET /schools/:school/roster`, `…/seats` | school, officer | Who has a place, and how many seats there are |
| `POST /children/:child/appeals` | family | `{school, grounds}`. With `"leave_waiting_lists": true`, winning it ends every wait |
| `GET /children/:child/appeals` | family, officer | A child's appeals |
| `DELETE /children/:child/appeals/:id` | family | Withdraws an open appeal |
| `GET /appeals` | officer | The open ones, or `?status=` |
| `POST /appeals/:id/decision` | officer | `{status, reason}`: `upheld` or `dismissed` |
| `POST /schools/:school/extra-seats` | officer | `{reason}`. Authorizes one seat, and `GET` lists the record |
| `GET /schools/:school/waiting-list` | officer | How many are waiting, and the first `?limit=` of them |
| `POST /schools/:school/admissions` | officer | Gives a vacancy to the first on the waiting list |
| `GET /children/:child/waiting-lists/:school` | family, officer | The child's position. The family can `DELETE` it to leave |
| `POST /children/:child/withdrawal` | family | Gives up the place, the waiting lists and the open appeals |
| `DELETE /children/:child/withdrawal` | family | Gives back just the place that was last given up, or 409 `no_seat` if that school is now full |
| `POST /children/:child/late-choices` | family | `{schools}`, best first. Puts a child with no place on those waiting lists |
| `GET /vacancies` | family, officer | `{id, name, vacancies}` for each school that has any |
| `GET /unplaced` | officer | The applications of children who have no place and aren't withdrawn |
| `POST /clearings` | officer | Fills every vacancy that it can from the waiting lists. Returns `{id, by, at, moved}` |
| `GET /clearings`, `/clearings/:id/moves` | officer | Every clearing, oldest first, and `{child, from, to}` for each child that one moved |

**Priority.** `priorities` lists any of `in_care`, `medical_need`, `sibling`, `staff_child` and
`distance`, and the first on which two children differ decides. All but distance are grounds that a
family claims for one school, and count only once verified. A `home` or a `site` is
`{east, north}` in whole meters, from 0 to 10,000,000, and distance is the straight line.

**Ties** go to the lower ticket, which is the SHA-256 of `SEED:CHILD_ID` in hex. `GET /round` shows the
seed's hash once there's a deadline, and the seed after the match, so anyone can repeat the draw.

**Size.** A round takes 200,000 children with 30 choices each. On four cores, that took about 1 GB
of memory, and 10 seconds to match. An officer's request for a waiting
list or an admission puts that whole list in order, which takes over a second if every child is on it.
A position only counts the children ahead, which then takes about 0.3 seconds. It may get 503 or 504 when
hundreds of families ask about a very long list at once.
A clearing reads every wait, so it takes some seconds even if nobody moves.
The hardest one moved all 200,000 children, each with 60 waits, and took 51 seconds and 1.8 GB on a
busy machine. Like the match, it can save 256 MiB, which includes each appeal that lapses.

**While the match, a clearing or an admission runs,** reads are answered and other writes wait, including
another of those three. A write that has waited 20 seconds gets 503 `busy` and changes nothing, so it can be
sent again. No request makes the one that's running fail. But if a machine is so slow that it takes about two
minutes, and any `Idempotency-Key` is stored, the store itself drops it. It then gets 503, and isn't saved.

## What's proved, and what's tested
The numbers are those of the rules in NOTES.md. "No route" includes any that's added later, since
`stet prove` fails for one that could. The proofs have these limits:
- They trust Stet's store and server library, and say nothing of a request that panics, which saves
  nothing.
- They don't say who may make a change, or when a child may lose a place or come off a waiting list.
  That's checked at run time, as listed below.
- "The step" is the function in src/steps/ that does a route's work. That the route calls it, and
  does no more, is only tested.
- Those marked † are for a data folder that began empty, and that only proved routes have changed.

**Proved**
- *The match (1, 2).*† Each child whom the match places is at a school that they ranked, their result
  says the same, and no school is overfilled. Any school that a child ranked higher is full, and has no
  child of lower priority. Priority here is worked out from the stored homes, verified claims, policies
  and lottery tickets (src/fairness.stet).
- *Before the match (5).*† No route saves a place, a result, an appeal or an extra seat.
- *Seats (1).* After the match, no route takes a school past its capacity plus its extra seats. No
  route edits or removes an extra seat, or records one under someone else's name. The step that upholds
  an appeal is refused exactly when there's no free seat.
- *Moves (4).* No route that gives one child a place takes another's away. After the match, a child gets
  a place in only three ways:
  - Their open appeal for that school is upheld.
  - They have no place, and get back the one that they last gave up.
  - They're waiting for the school, and it stays within its capacity. Everyone ahead of them on its list
    gets it too, or a school that they prefer.
- *Undoing a withdrawal (4, 11).* When a child loses a place, it's remembered with its `means`, and
  nothing else changes what's remembered. The step that undoes a withdrawal gives that place back exactly
  when the child has none and the school has a free seat. Otherwise it changes nothing. It moves nobody
  else, starts no wait and opens no appeal. It leaves the child waiting only for schools that their family
  listed above that one.
- *Waiting lists.* A school's list has just the children who ranked it above their result or chose it
  late, haven't come off it, and would rather have it than their place. Each is on it once. Those who
  ranked it come first, and each group is in order of priority. A child has a position just when
  they're on it, which is one more than the number who stand ahead of them.
- *Late choices (9).* While a child who ranked a school is left waiting for it, its list gives no seat to
  a child who chose it late. Nor does an undoing give such a seat back.† No route removes or reorders
  late choices, or adds one before the match or for a child who has a place.
- *Clearings (1, 4, 10).* After a clearing's step, no school that anyone is still waiting for has a vacancy,
  and none that took a child is past its capacity. Nobody is passed over. No route moves a child from a
  waiting list to a school that their family doesn't prefer, or edits or removes a clearing or its moves.
- *Leaving the lists (8).* Winning an appeal with `leave_waiting_lists` takes the child off every waiting
  list. No route puts them back on one, or changes an upheld appeal, so no list moves them again. After
  the match, any other child joins a list only by a late choice of a school that's new to them. So
  leaving a list is final.
- *Claims.* No route adds a claim, or brings back a rejected one, while another for that child, school
  and ground is pending or verified.
- *Enrolling.* No route gives a child exactly the name of another in their family. Copies in older data stay.
- *What's final (5).* While the round is closed, no route changes a ranking or a policy, or adds,
  removes or rewords a claim. But until the match, an officer can reopen the round, or correct a home or
  a claim's decision. The match runs only in a closed round, with no claim pending. From then on the
  round stays closed, and no route changes the results, a claim, or the home of a child who ranked a
  school. No route ever redraws the seed, removes a family or a child, or gives a child another family.
- *Correcting a home (5).* After the match, the step is refused exactly when it would change the home of a
  family in which a child ranked a school, or there's no such family. No route that changes a home changes
  anyone's place.
- *Deadlines (7).* No route changes the deadline without adding it to the record, or edits or removes
  what's there. Each item has the new deadline, the caller's name, the time, and whether the round was
  closed.
- *Schools (3).* A school's requests reach the stored data only through src/privacy.stet, provided that
  sign-in gives it a school's role. What it's told can depend on who has which place, and on how they
  won it. Beyond that, it doesn't depend on rankings, claims, results, appeals, late choices, waiting
  lists, clearings, homes or the reason for an extra seat. A roster has only that school's children, and
  only their ids and names. That nothing else shows how a place was won is only tested. The proof says
  nothing of how long a reply takes, or of what a school can work out from who has a place (NOTES.md).
- *Families (6).* The lookups that a family's reads begin with give a child or a family only to that
  family or an officer. That each route uses them is only tested.
- *Turns (12).* No route's write reaches the store without having waited for a turn. One that puts children
  in order, as the match, a clearing and an admission do, goes through `turns.write_alone`. That this keeps
  the other writes out is only tested.

**Checked on every call,** since the proofs of seats, moves and undoing rely on it
- A clearing counts each school that took a child a second time, and none may be past its capacity.
- If an undoing gives back a place from the match, that school has to be the child's result. If it gives
  back one from a waiting list, the child has to be off that list.

**Checked at run time, on every change** (src/rules/), since most of it depends on who is calling
- Only a child's family ranks, makes late choices, claims or appeals for them, withdraws an appeal,
  gives up their place or undoes that.
- Only an officer runs a clearing. It's recorded under their name, with just the moves that it made.
- Only an officer enrolls anyone, issues a token, sets the deadline, gives a child a new place or authorizes
  an extra seat. Only an officer runs the match or decides a claim or an appeal, under their own name.
- Only a school sets its policy.
- An appeal is decided once, as it was made. It's upheld only if the child gets that place, and lapses
  only as they're given a school that's ranked no lower.
- A waiting list moves a child only to a school that they ranked above the one they have. A child comes
  off a list only by their family's act, by winning an appeal that said so, or by a move to a school
  that's ranked no lower.
- An undoing, by any route, leaves the child waiting only for schools that were listed above its own.

**Only tested**
- That valid requests are accepted, and that routes store what they're sent and show what's stored.
- That every write refuses a body that it doesn't take.
- That the record of deadlines is shown oldest first, and that setting the same date again adds to it.
- That the match finishes, and that of the fair results it gives the one from the spec's rounds.
- That a clearing finishes, and ends where single admissions would in any order. Which refusal a late
  choice gets, and what the lists of vacancies and of unplaced children have.
- Which refusal an undoing gets, that it keeps the waits for higher choices, and which appeals it ends.
- That a ticket is the SHA-256 that's described above, and that the seed is hidden until the match.
- Who may call each route. That a school can't tell whether a vacancy went to its waiting list or to an
  appeal, though it can see an extra seat being taken. That another family can't learn of a ranking
  before the match, a claim or an appeal.
- That a roster is in the order of enrollment, and that none of its pages or cursors depends on how a
  place was won (3).
- That a crash, a failing disk or two requests at once leave no match, appeal, clearing or undoing half
  done.
- That a match or a clearing of over 10 seconds succeeds when a write arrives (test/long_changes.py, and
  slow/long_changes.sh at the largest size), and that reads are answered while writes wait.
- A whole round on the built server (test/round.py), and one of the largest size (slow/largest.sh).
  Both check that a family's requests for positions keep only one core busy. The largest also checks
  that a position takes no more than a third as long as putting its list in order.
