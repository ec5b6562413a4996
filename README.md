# School Place Matcher

This is an HTTP service with which a school district decides which child goes to which school. It places
children by their families' preferences and the schools' published priorities, and it never tells a school
where a family ranked it. Families, schools and the district's officers each sign in with a token.

A round of admissions goes like this:
1. An officer enrolls the schools, families and children, and sets a deadline.
2. Each school publishes its capacity and its priority rules. Each family ranks schools, and claims any
   priority that it has, such as a sibling at the school. An officer verifies or rejects each claim.
3. After the deadline, an officer runs the match. It uses deferred acceptance, which SPEC.md describes.
4. Free seats are then filled without displacing anyone. A child waits for each school that turned them
   away, and one who has no place can join more waiting lists by making late choices. An officer admits
   the first child on one list, or runs a clearing, which fills every vacancy that it can.
5. A family can also appeal. If the school is full, an officer has to authorize an extra seat first.

SPEC.md is the brief, NOTES.md has the rules that it left open, and AGENTS.md is for programmers.

## Running a round
Build the server and start it:

```sh
stet build
OFFICER_TOKENS=olga:replace-this-with-a-long-random-token tmp/main
```

`OFFICER_TOKENS` lists the officers as `name:token` pairs, separated by commas. The server listens on
127.0.0.1:8080 and keeps its data in the folder data/, unless you set `HOST`, `PORT` or `DATA`.

Then paste this into another shell. It needs curl 7.82 or later, and Python 3. A data folder holds one
round, so start from an empty one.

```sh
api() { curl -s -X "$2" "127.0.0.1:8080$3" -H "Authorization: Bearer $1" --json "${4:-}"; echo; }
field() { python3 -c "import json, sys; print(json.load(sys.stdin)['$1'])"; }
olga=replace-this-with-a-long-random-token

# Olga, the officer, adds Oak, which publishes its policy.
oak=$(api $olga POST /schools '{"name": "Oak"}')
school=$(echo "$oak" | field id) office=$(echo "$oak" | field token)
api $office PUT /schools/$school/policy \
  '{"capacity": 30, "site": {"east": 500, "north": 900}, "priorities": ["sibling", "distance"]}'

# She enrolls the Ames family and their child Ann, and the family ranks Oak.
ames=$(api $olga POST /families '{"name": "Ames", "home": {"east": 200, "north": 500}}')
family=$(echo "$ames" | field id) parent=$(echo "$ames" | field token)
ann=$(api $olga POST /families/$family/children '{"name": "Ann"}' | field id)
api $parent PUT /children/$ann/ranking "{\"schools\": [\"$school\"]}"

# She sets a deadline three seconds from now, and runs the match once it has passed.
soon=$(python3 -c "import time; print(time.strftime('%FT%TZ', time.gmtime(time.time() + 3)))")
api $olga PUT /round "{\"deadline\": \"$soon\"}"
sleep 3
api $olga POST /match

# The family and the school each read the result.
api $parent GET /children/$ann
api $office GET /schools/$school/roster
```

The match answers `{"applicants":1,"placed":1}`. Ann's application then has a `place` at Oak, whose `means`
is `by_match`, and Oak's roster has her id and name.

## The API
Every request has a bearer token. A family reaches only its own children, and a school only its own
policy, roster and seats. An error is `{"error": code, "message": text}`. A list is `{"items", "next"}`,
and takes `?limit=` (from 1 to 1,000) and `?from=`, which is the last page's `next`.

**There is no dry run.** A query parameter that a route doesn't take is ignored, so
`POST /match?dry_run=true` runs the real match. A write that has no body in this table takes only an empty
one or `{}`, and anything else gets 400 `unexpected_body`. A body over 64 KiB gets 413.

A write that repeats an `Idempotency-Key` header within a day gets its first answer, and isn't done again.
Each caller can use 100,000 keys in a day, and a new one then gets 429.

| Route | Who | Body, or what it does |
|-|-|-|
| `GET /me`, `/round`, `/schools`, `/schools/:school` | all | The caller, the deadline and lottery, and the policies |
| `POST /schools` | officer | `{name}`. Returns its `id` and `token` |
| `POST /families` | officer | `{name, home}`. Returns its `id` and `token` |
| `PUT /families/:family` | officer | `{name, home}`. After the match, a new home gets 409 `already_matched` if any of its children has a school in their ranking |
| `POST /families/:family/children` | officer | `{name}`. Exactly the name of another child in that family gets 409 `already_enrolled`. Another spelling, or a second family, isn't caught |
| `POST /accounts/:id/token` | officer | Replaces a family's or a school's token |
| `GET /families`, `/children` | officer | Every family, and every application with its result |
| `GET /families/:family`, `/children/:child` | family, officer | One of those |
| `PUT /round` | officer | `{deadline}`, in RFC 3339. Until the match, a new one reopens a closed round |
| `GET /round/deadlines` | all | Every deadline that was set, oldest first, as `{deadline, by, at, reopened}`. `reopened` says whether the round was closed then |
| **Before the deadline** | | |
| `PUT /schools/:school/policy` | school | `{capacity, site, priorities}` |
| `PUT /children/:child/ranking` | family | `{schools}`, with the first choice first |
| `POST /children/:child/claims` | family | `{school, ground, evidence}` |
| **Claims and the match** | | |
| `GET /children/:child/claims` | family, officer | A child's claims |
| `GET /claims` | officer | The pending ones, or `?status=` |
| `POST /claims/:id/decision` | officer | `{status, reason}`: `verified` or `rejected`. It can be corrected until the match |
| `POST /match` | officer | Runs the match, once the deadline has passed and no claim is pending |
| **After the match** | | |
| `GET /schools/:school/roster`, `…/seats` | school, officer | Who has a place, and how many seats there are |
| `POST /children/:child/appeals` | family | `{school, grounds}`. With `"leave_waiting_lists": true`, winning it ends every wait, for good |
| `GET /children/:child/appeals` | family, officer | A child's appeals |
| `DELETE /children/:child/appeals/:id` | family | Withdraws an open appeal |
| `GET /appeals` | officer | The open ones, or `?status=` |
| `POST /appeals/:id/decision` | officer | `{status, reason}`: `upheld` or `dismissed` |
| `POST /schools/:school/extra-seats` | officer | `{reason}`. Authorizes one seat, and `GET` lists the record |
| `GET /schools/:school/waiting-list` | officer | How many are waiting, and the first `?limit=` of them |
| `POST /schools/:school/admissions` | officer | Gives a vacancy to the first on the waiting list |
| `GET /children/:child/waiting-lists/:school` | family, officer | The child's position. The family can `DELETE` it to leave, which is final |
| `POST /children/:child/withdrawal` | family | Gives up the place, the waiting lists and the open appeals |
| `DELETE /children/:child/withdrawal` | family | Gives back just the place that was last given up, with its `means`, or 409 `no_seat` if that school is now full |
| `POST /children/:child/late-choices` | family | `{schools}`, best first. Puts a child with no place on those waiting lists |
| `GET /vacancies` | family, officer | `{id, name, vacancies}` for each school that has any |
| `GET /unplaced` | officer | The applications of children who have no place and aren't withdrawn |
| `POST /clearings` | officer | Fills every vacancy that it can from the waiting lists. Returns `{id, by, at, moved}` |
| `GET /clearings`, `/clearings/:id/moves` | officer | Every clearing, oldest first, and `{child, from, to}` for each child that one moved |

**Priority.** `priorities` lists any of `in_care`, `medical_need`, `sibling`, `staff_child` and
`distance`, and the first on which two children differ decides. All but distance are grounds that a
family claims for one school, and count only once verified. A `home` or a `site` is
`{east, north}` in whole meters, from 0 to 10,000,000, and distance is the straight line.

**Ties** go to the lower ticket, which is the SHA-256 of `SEED:CHILD_ID` in hex. `GET /round` shows the
seed's hash once there's a deadline, and the seed after the match, so anyone can repeat the draw.

**Waiting lists** have those who ranked the school first, and then those who chose it late. Each group is
in order of priority. A list never fills an extra seat. A clearing does what single admissions would, in
any order, until no school had both a vacancy and a child waiting. It's saved whole or not at all.

## Planning for a large district
A round can have 200,000 children, with 30 choices each. These figures are for that size, on four cores.

| Work | Time | Memory |
|-|-|-|
| The match | About 10 seconds | About 1 GB |
| A clearing, which reads every wait even if nobody moves | From a few seconds to about a minute, if every child has 60 waits and moves | 1.8 GB in that case |
| An admission, or an officer's view of a waiting list that every child is on | Over a second | |
| A family's position on that list | About 0.3 seconds | |

- **Run the match and clearings at a quiet time.** While one of those or an admission runs, reads are
  answered, but every other write waits. A write that has waited 20 seconds gets 503 `busy` and changes
  nothing, so it can be sent again. No request makes the one that's running fail.
- **Use a machine that finishes them in well under two minutes.** If a match or a clearing takes about
  that long, and any `Idempotency-Key` is stored, the store drops it. It then gets 503, and isn't saved.
- **Each can save 256 MiB.** A clearing saves every appeal that lapses, so some 33,000 of the longest
  appeals would have it refused with 413. Single admissions can then make it smaller.
- **Expect a rush for positions.** When hundreds of families ask about a very long list at once, some get
  503 or 504. With 800 at once, the server reached 7.7 GB.
- **Share out the enrolling.** It can take 400,000 writes, which is four days of one officer's keys.

## What's proved, and what's tested
**In short,** these four things are proved, within the limits below:
- The match is fair, and no school gets more children than it has seats.
- Giving one child a place never takes another's away.
- A waiting list passes nobody over.
- What a school is told doesn't depend on any ranking, except through who has a place and how they won it.

Who may make a change isn't proved, but it's checked each time one is saved. It's only tested that each route
admits the right callers, that valid requests are accepted, and that a crash leaves nothing half done.

Below, **proved** means that `stet prove` shows it for every input. "No route" includes any that's added
later, since the proof would fail for one that could. **Checked** means that the running server refuses to
save a change that breaks it. **Only tested** means that just the tests try it. The numbers are those of the
rules in NOTES.md.

Every proof has these limits:
- It trusts Stet's store and server library, and says nothing of a request that panics, which saves nothing.
- It doesn't say who may make a change, or when a child may lose a place or come off a waiting list.
- A proof about a "step" covers the function in src/steps/ that does that work. That the route calls
  it, and does no more, is only tested.
- One that's marked † is for a data folder that began empty, and that only proved routes have changed.

### Up to the match (5, 7)
- **Proved.** No route saves a place, a result, an appeal or an extra seat before the match.† While the
  round is closed, no route changes a ranking or a policy, or adds, removes or rewords a claim. Until the
  match, though, an officer can reopen the round, or correct a home or a claim's decision.
- **Proved.** No route changes the deadline without recording it, with the caller's name, the time and
  whether the round was closed. None edits that record or removes from it, and none redraws the seed.
- **Proved.** No route removes a family or a child, gives a child another family, or gives one exactly the
  name of another in their family. None adds a claim, or brings back a rejected one, while another for that
  child, school and ground is pending or verified. Copies in older data stay.
- **Checked.** Only an officer enrolls anyone, issues a token, sets the deadline or decides a claim, which is
  under their own name. Only a school sets its policy, and only a child's family ranks or claims.
- **Only tested.** The record of deadlines is shown oldest first, and setting the same date again adds to it.

### The match (1, 2, 5)
- **Proved.**† Each child whom the match places is at a school that they ranked, their result says the same,
  and no school is overfilled. Any school that a child ranked higher is full, and has no child of lower
  priority. src/fairness.stet works priority out from the stored homes, verified claims, policies and tickets.
- **Proved.** The match runs only in a closed round, with no claim pending. From then on the round stays
  closed, and no route changes the results, a claim, or the home of a child who ranked a school. The step
  that corrects a family is then refused exactly when it would change such a home, or there's no such
  family. No route that changes a home changes anyone's place.
- **Checked.** Only an officer runs the match, under their own name.
- **Only tested.** The match finishes, and of the fair results it gives the one from the spec's rounds. A
  ticket is the SHA-256 that's described above, and the seed is hidden until the match.

### Seats, moves and appeals (1, 4)
- **Proved.** After the match, no route takes a school past its capacity plus its extra seats. No route edits
  or removes an extra seat, or records one under someone else's name. The step that upholds an open appeal
  is refused exactly when there's no free seat.
- **Proved.** After the match, no route that gives one child a place takes another's away, and a child gets
  a place in only three ways. Their open appeal for that school is upheld. Or they have no place, and get
  back the one that they last gave up. Or they're waiting for the school, and it stays within its capacity.
- **Checked.** Only an officer gives a child a new place, authorizes an extra seat or decides an appeal, and
  only a child's family makes or withdraws an appeal. An appeal is decided once, as it was made, under the
  officer's own name. It's upheld only if the child gets that place, and lapses only as they're given a
  school that's ranked no lower.

### Waiting lists and clearings (1, 4, 8, 9, 10)
- **Proved.** A school's list has just the children who ranked it above their result or chose it late,
  haven't come off it, and would rather have it than their place. Each is on it once, in the order that's
  described above. A child has a position just when they're on it, which is one more than the number ahead.
- **Proved.** No route moves a child from a list to a school that their family doesn't prefer. When a list
  gives a child a seat, everyone ahead of them gets it too, or a school that they prefer. So it gives none to
  a late chooser while a child who ranked the school is left waiting. Nor does an undoing give such a seat
  back.† No route removes or reorders late choices, or adds one before the match or for a child with a place.
- **Proved.** Winning an appeal with `leave_waiting_lists` takes the child off every list. No route puts them
  back on one, or changes an upheld appeal. After the match, any other child joins a list only by a late
  choice of a school that's new to them, so leaving a list is final.
- **Proved.** After a clearing's step, no school that anyone is still waiting for has a vacancy, and none
  that took a child is past its capacity. No route edits or removes a clearing or its moves.
- **Checked.** A clearing counts each school that took a child a second time, and none may be past its
  capacity. The proofs of seats and moves rely on that.
- **Checked.** Only a child's family makes late choices, and only an officer runs a clearing, which is
  recorded under their name with just the moves that it made. A list moves a child only to a higher choice.
  A child comes off a list only by their family's act, by winning an appeal that said so, or by a move to a
  school that's ranked no lower.
- **Only tested.** A clearing finishes, and ends where single admissions would. A late choice gets the right
  refusal, and the lists of vacancies and of unplaced children have the right items.

### Undoing a withdrawal (4, 11)
- **Proved.** When a child loses a place, it's remembered with its `means`, and nothing else changes what's
  remembered. After the match, the step that undoes a withdrawal gives that place back exactly when the
  child has none and the school has a free seat. Otherwise it changes nothing. It moves nobody else, starts
  no wait and opens no appeal. It leaves the child waiting only for schools that were listed above that one.
- **Checked.** Only a child's family gives up their place or undoes that, and an undoing by any route keeps
  only the waits for higher choices. A place from the match has to be the child's result, and one from a
  waiting list needs the child to be off that list. The proofs of moves and undoing rely on those last two.
- **Only tested.** An undoing gets the right refusal, keeps all the waits for higher choices, and ends the
  right appeals.

### Privacy (3, 6)
- **Proved.** A school's requests reach the stored data only through src/privacy.stet, provided that sign-in
  gives it a school's role. What it's told can depend on who has which place, and on how they won it. Beyond
  that, it doesn't depend on rankings, claims, results, appeals, late choices, waiting lists, clearings,
  homes or the reason for an extra seat. A roster has only that school's children, and only their ids and
  names. The proof says nothing of how long a reply takes, or of what a school can work out from who has a
  place (NOTES.md).
- **Proved.** The lookups that a family's reads begin with give a child or a family only to that family or
  an officer.
- **Only tested.** Each route uses those lookups, and admits only the right callers. Another family can't
  learn of a ranking before the match, a claim or an appeal.
- **Only tested.** Nothing shows a school how a place was won. Its roster is in the order of enrollment, and
  no page or cursor depends on how a place was won. It can't tell whether a vacancy went to its waiting list
  or to an appeal, though it can see an extra seat being taken.

### The service as a whole (12)
- **Proved.** No route's write reaches the store without having waited for a turn. One that puts children in
  order, as the match, a clearing and an admission do, goes through `turns.write_alone`.
- **Only tested.** `turns.write_alone` keeps the other writes out, and reads are answered meanwhile. A match or
  a clearing of over 10 seconds succeeds when a write arrives (test/long_changes.py, and slow/long_changes.sh
  at the largest size).
- **Only tested.** Valid requests are accepted, and routes store what they're sent and show what's stored.
  Every write refuses a body that it doesn't take. A crash, a failing disk or two requests at once leave no
  match, appeal, clearing or undoing half done.
- **Only tested.** test/round.py runs a whole round on the built server, and slow/largest.sh runs the largest.
  Both check that a family's requests for positions keep only one core busy. The largest also checks that a
  position takes no more than a third as long as putting its list in order.
