# School Place Matcher

An HTTP admissions service for a school district. Schools publish their capacities and priority
rules, families rank schools, and after the deadline an officer matches them by deferred acceptance.
Appeals and waiting lists then fill free seats without displacing anyone. SPEC.md is the brief, and
NOTES.md has the decisions that it left open.

## Running it

    stet build
    OFFICER_TOKENS=olga:replace-this-with-a-long-random-token tmp/main

`OFFICER_TOKENS` lists the officers as `name:token` pairs, separated by commas. `HOST`, `PORT` and
`DATA` default to 127.0.0.1, 8080 and the folder data/. This runs a small round from another shell:

```sh
api() { curl -s -X "$2" "127.0.0.1:8080$3" -H "Authorization: Bearer $1" --json "${4:-}"; echo; }
field() { python3 -c "import json, sys; print(json.load(sys.stdin)['$1'])"; }
olga=replace-this-with-a-long-random-token

oak=$(api $olga POST /schools '{"name": "Oak"}')
school=$(echo "$oak" | field id) office=$(echo "$oak" | field token)
api $office PUT /schools/$school/policy \
  '{"capacity": 30, "site": {"east": 500, "north": 900}, "priorities": ["sibling", "distance"]}'

ames=$(api $olga POST /families '{"name": "Ames", "home": {"east": 200, "north": 500}}')
family=$(echo "$ames" | field id) parent=$(echo "$ames" | field token)
ann=$(api $olga POST /families/$family/children '{"name": "Ann"}' | field id)
api $parent PUT /children/$ann/ranking "{\"schools\": [\"$school\"]}"

api $olga PUT /round "{\"deadline\": \"$(date -u -d '+3 seconds' +%FT%TZ)\"}"
sleep 3
api $olga POST /match
api $parent GET /children/$ann
api $office GET /schools/$school/roster
```

## The API
Every request has a bearer token. A family reaches only its own children, and a school only its own
policy, roster and seats. An error is `{"error": code, "message": text}`. A list is `{"items", "next"}`,
and takes `?limit=` (up to 1,000) and `?from=`, which is the last page's `next`. A write that repeats
an `Idempotency-Key` header within a day isn't done again.

| Route | Who | Body, or what it does |
|-|-|-|
| `GET /me`, `/round`, `/schools`, `/schools/:school` | all | The caller, the deadline and lottery, and the policies |
| `POST /schools` | officer | `{name}`. Returns its `id` and `token` |
| `POST /families` | officer | `{name, home}`. Returns its `id` and `token` |
| `PUT /families/:family` | officer | `{name, home}` |
| `POST /families/:family/children` | officer | `{name}` |
| `POST /accounts/:id/token` | officer | Replaces a family's or a school's token |
| `GET /families`, `/children` | officer | Every family, and every application with its result |
| `GET /families/:family`, `/children/:child` | family, officer | One of those |
| `PUT /round` | officer | `{deadline}`, in RFC 3339 |
| **Before the deadline** | | |
| `PUT /schools/:school/policy` | school | `{capacity, site, priorities}` |
| `PUT /children/:child/ranking` | family | `{schools}`, with the first choice first |
| `POST /children/:child/claims` | family | `{school, ground, evidence}` |
| **Claims and the match** | | |
| `GET /children/:child/claims` | family, officer | A child's claims |
| `GET /claims` | officer | The pending ones, or `?status=` |
| `POST /claims/:id/decision` | officer | `{status, reason}`: `verified` or `rejected` |
| `POST /match` | officer | Runs the match, once the deadline has passed and no claim is pending |
| **After the match** | | |
| `GET /schools/:school/roster`, `…/seats` | school, officer | Who has a place, and how many seats there are |
| `POST /children/:child/appeals` | family | `{school, grounds}` |
| `GET /children/:child/appeals` | family, officer | A child's appeals |
| `DELETE /children/:child/appeals/:id` | family | Withdraws an open appeal |
| `GET /appeals` | officer | The open ones, or `?status=` |
| `POST /appeals/:id/decision` | officer | `{status, reason}`: `upheld` or `dismissed` |
| `POST /schools/:school/extra-seats` | officer | `{reason}`. Authorizes one seat, and `GET` lists the record |
| `GET /schools/:school/waiting-list` | officer | How many are waiting, and the first `?limit=` of them |
| `POST /schools/:school/admissions` | officer | Gives a vacancy to the first on the waiting list |
| `GET /children/:child/waiting-lists/:school` | family, officer | The child's position. The family can `DELETE` it to leave |
| `POST /children/:child/withdrawal` | family | Gives up the place, the waiting lists and the open appeals |

**Priority.** `priorities` lists any of `in_care`, `medical_need`, `sibling`, `staff_child` and
`distance`, and the first on which two children differ decides. All but distance are grounds that a
family claims for one school, and count only once verified. A `home` or a `site` is
`{east, north}` in whole meters, from 0 to 10,000,000, and distance is the straight line.

**Ties** go to the lower ticket, which is the SHA-256 of `SEED:CHILD_ID` in hex. `GET /round` shows the
seed's hash once there's a deadline, and the seed after the match, so anyone can repeat the draw.

**Size.** A round takes 200,000 children with 30 choices each. On four cores, that took about 1 GB
of memory, and 10 seconds to match, during which other writes wait.

## What's proved, and what's tested
**Proved**
- Given the schools' capacities and each child's scored choices, deferred acceptance places a child
  only at a school that they ranked, and overfills none. Any school that a child ranked higher is
  full, of children with higher priority.
- Scores compare just as going through a school's priority rules in order does.
- After the match, no route takes a school past its capacity plus its extra seats.
- An open appeal can be upheld exactly when there's a free seat. Neither that nor an admission from a
  waiting list changes any other child's place.
- The round, the list of schools, a roster and a count of seats read the same whatever the rankings,
  claims, appeals and waiting lists are, as long as the places are the same.
- No route changes a ranking or a policy once the round has closed. The match runs only then, and
  its results never change.

**Checked at run time, on every change.** The match itself overfills no school. Only a child's family
ranks for them or gives up their place. A child moves only to a school that they ranked, are waiting
for or have appealed for. An extra seat is recorded under its officer's name, and is never removed.

**Only tested**
- Turning stored homes, claims and tickets into scores, and the match's answer into stored places.
  That the match finishes, and gives the same result as the spec's rounds.
- The order of a waiting list, when the round counts as closed, and how seats are counted.
- Who may call each route, and that nothing else a school is sent depends on a ranking.
- That a crash, a failing disk or two requests at once leave no match or appeal half done.
- A whole round on the built server (test/round.py), and one of the largest size (slow/largest.sh).
