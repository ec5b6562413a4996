// Claims to priority, such as for a sibling. A family makes one before the deadline, and an officer
// checks its evidence. Schools take no part, since a claim shows where a family is applying.
import error
import json { Json }
import server/http { Created, Reply, Request, Response }
import server/verbs { Verbs }
import ./access { FamilyOrOfficer, Officer, Parent }
import ./paging { Page, Wanted }
import ./priority { Ground }
import ./refuse
import ./state { ClaimStatus, database, PriorityClaim, Ruling, State, Statement }
import ./turns

// That's enough for every ground at every school of the longest ranking.
const max_claims_per_child = 120

pub fn add_routes(edit router: http.Router<Text>) {
  router.read("GET /children/:child/claims", list_for_child)
  router.read("GET /claims", list)
  router.with(turns.may_wait, group => {
    group.write("POST /children/:child/claims", add)
    group.write("POST /claims/:id/decision", decide)
  })
}

data ClaimView {
  id: Text,
  child: Text,
  school: Text,
  ground: Ground,
  evidence: Text,
  status: ClaimStatus,
  ruling: Ruling?,
}

ClaimView is Json { writes_null = true }

fn view(id: Str, row: PriorityClaim) -> ClaimView {
  PriorityClaim { child, school, ground, evidence, status, ruling } = row
  ClaimView { id, child, school, ground, evidence, status, ruling }
}

fn refuse_copy(state: State, id: Str, row: PriorityClaim) {
  if state.has_standing_copy(id, row) {
    fail error.conflict("The same claim is pending, or has been verified.", code: "already_claimed")
  }
}

data NewClaim is Json { school: Text, ground: Ground, evidence: Statement }

fn add(parent: Parent, request: Request, child: Str, new: NewClaim) -> Response {
  turns.write(request, parent.caller, (state, tx) => {
    refuse.if_closed(state, tx.now)
    refuse.unless_published(state, new.school)
    id = tx.new_id()
    row = PriorityClaim { child, school: new.school, ground: new.ground, evidence: new.evidence }
    refuse_copy(state, id, row)
    if state.claims.count_by(it => it.child, child) >= max_claims_per_child {
      fail error.conflict(
        "A child can have {max_claims_per_child} claims at most.",
        code: "too_many",
      )
    }

    state.claims.insert(id, row)
    Created(view(id, row)).respond()
  })
}

fn list_for_child(
  viewer: FamilyOrOfficer,
  request: Request,
  child: Str,
  wanted: Wanted,
) -> Page<ClaimView> {
  database.read(request, state => {
    _ = viewer.child(state, child)
    rows = state.claims.all_with_key(it => it.child, child)
    paging.of(rows.page(wanted.from, wanted.limit, (id, row) => view(id, row)))
  })
}

data Filter is http.Query { status: ClaimStatus = :pending }

fn list(_: Officer, request: Request, filter: Filter, wanted: Wanted) -> Page<ClaimView> {
  database.read(request, state => {
    rows = state.claims.all_with_key(it => it.status, filter.status.name)
    paging.of(rows.page(wanted.from, wanted.limit, (id, row) => view(id, row)))
  })
}

type Verdict = ClaimStatus where it is not :pending, "must be verified or rejected"
data Decision is Json { status: Verdict, reason: Statement }

fn decide(officer: Officer, request: Request, id: Str, decision: Decision) -> Response {
  turns.write(request, officer.caller, (state, tx) => {
    ruling = Ruling { by: tx.user_id, at: tx.now, reason: decision.reason }
    http.json_of(200, view(id, save_verdict(edit state, id, decision.status, ruling)))
  })
}

// An officer can correct a decision until the match has used it.
fn save_verdict(edit state: State, id: Str, status: Verdict, ruling: Ruling) -> PriorityClaim {
  row = error.found(state.claims.get(id))
  refuse.if_matched(state)
  if row.status is :rejected and status is :verified { refuse_copy(state, id, row) }
  decided = PriorityClaim { ..row, status, ruling }
  state.claims.put(id, decided)
  decided
}
