// Claims to priority, such as for a sibling. A family makes one before the deadline, and an officer
// checks its evidence. Schools take no part, since a claim shows where a family is applying.
import json { Json }
import server/http { Created, Reply, Request, Response }
import server/verbs { Verbs }
import ./access { FamilyOrOfficer, Officer, Parent }
import ./paging { Page, Wanted }
import ./priority { Ground }
import ./state { ClaimStatus, database, PriorityClaim, Ruling, Statement }
import ./steps
import ./turns

pub fn add_routes(edit router: http.Router<Text>) {
  router.read("GET /children/:child/claims", list_for_child)
  router.read("GET /claims", list)
  router.with(turns.may_wait, group => {
    group.write("POST /children/:child/claims", add)
    group.write("POST /claims/:id/decision", decide)
  })
}

data ClaimView {
  id: Text,
  child: Text,
  school: Text,
  ground: Ground,
  evidence: Text,
  status: ClaimStatus,
  ruling: Ruling?,
}

ClaimView is Json { writes_null = true }

fn view(id: Str, row: PriorityClaim) -> ClaimView {
  PriorityClaim { child, school, ground, evidence, status, ruling } = row
  ClaimView { id, child, school, ground, evidence, status, ruling }
}

data NewClaim is Json { school: Text, ground: Ground, evidence: Statement }

fn add(parent: Parent, request: Request, child: Str, new: NewClaim) -> Response {
  turns.write(request, parent.caller, (state, tx) => {
    row = PriorityClaim { child, school: new.school, ground: new.ground, evidence: new.evidence }
    id = steps.add_claim(edit state, edit tx, row)
    Created(view(id, row)).respond()
  })
}

fn list_for_child(
  viewer: FamilyOrOfficer,
  request: Request,
  child: Str,
  wanted: Wanted,
) -> Page<ClaimView> {
  database.read(request, state => {
    _ = viewer.child(state, child)
    rows = state.claims.all_with_key(it => it.child, child)
    paging.of(rows.page(wanted.from, wanted.limit, (id, row) => view(id, row)))
  })
}

data Filter is http.Query { status: ClaimStatus = :pending }

fn list(_: Officer, request: Request, filter: Filter, wanted: Wanted) -> Page<ClaimView> {
  database.read(request, state => {
    rows = state.claims.all_with_key(it => it.status, filter.status.name)
    paging.of(rows.page(wanted.from, wanted.limit, (id, row) => view(id, row)))
  })
}

data Decision is Json { status: steps.ClaimVerdict, reason: Statement }

fn decide(officer: Officer, request: Request, id: Str, decision: Decision) -> Response {
  turns.write(request, officer.caller, (state, tx) => {
    ruling = Ruling { by: tx.user_id, at: tx.now, reason: decision.reason }
    http.json_of(200, view(id, steps.decide_claim(edit state, id, decision.status, ruling)))
  })
}
