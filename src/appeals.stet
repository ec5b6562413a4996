// Appeals. After the match, a family may ask for a place at any school, and an officer decides.
import json { Json }
import server/http { Created, Reply, Request, Response }
import server/verbs { Verbs }
import ./access { FamilyOrOfficer, Officer, Parent }
import ./bodies { NoBody }
import ./paging { Page, Wanted }
import ./state { Appeal, AppealStatus, database, Ruling, Statement }
import ./steps
import ./turns

pub fn add_routes(edit router: http.Router<Text>) {
  router.read("GET /children/:child/appeals", list_for_child)
  router.read("GET /appeals", list)
  router.with(turns.may_wait, group => {
    group.write("POST /children/:child/appeals", add)
    group.write("DELETE /children/:child/appeals/:id", withdraw)
    group.write("POST /appeals/:id/decision", decide)
  })
}

data AppealView {
  id: Text,
  child: Text,
  school: Text,
  grounds: Text,
  leave_waiting_lists: Bool,
  status: AppealStatus,
  ruling: Ruling?,
}

AppealView is Json { writes_null = true }

fn view(id: Str, appeal: Appeal) -> AppealView {
  Appeal { child, school, grounds, leave_waiting_lists, status, ruling } = appeal
  AppealView { id, child, school, grounds, leave_waiting_lists, status, ruling }
}

data NewAppeal is Json { school: Text, grounds: Statement, leave_waiting_lists: Bool = false }

fn add(parent: Parent, request: Request, child: Str, new: NewAppeal) -> Response {
  turns.write(request, parent.caller, (state, tx) => {
    NewAppeal { school, grounds, leave_waiting_lists } = new
    appeal = Appeal { child, school, grounds, leave_waiting_lists }
    id = steps.add_appeal(edit state, edit tx, appeal)
    Created(view(id, appeal)).respond()
  })
}

fn list_for_child(
  viewer: FamilyOrOfficer,
  request: Request,
  child: Str,
  wanted: Wanted,
) -> Page<AppealView> {
  database.read(request, state => {
    _ = viewer.child(state, child)
    rows = state.appeals.all_with_key(it => it.child, child)
    paging.of(rows.page(wanted.from, wanted.limit, (id, appeal) => view(id, appeal)))
  })
}

data Filter is http.Query { status: AppealStatus = :open }

fn list(_: Officer, request: Request, filter: Filter, wanted: Wanted) -> Page<AppealView> {
  database.read(request, state => {
    rows = state.appeals.all_with_key(it => it.status, filter.status.name)
    paging.of(rows.page(wanted.from, wanted.limit, (id, appeal) => view(id, appeal)))
  })
}

fn withdraw(parent: Parent, request: Request, child: Str, id: Str, _: NoBody) -> Response {
  turns.write(request, parent.caller, (state, _) => {
    steps.withdraw_appeal(edit state, child, id)
    http.empty(204)
  })
}

data Decision is Json { status: steps.AppealVerdict, reason: Statement }

fn decide(officer: Officer, request: Request, id: Str, decision: Decision) -> Response {
  turns.write(request, officer.caller, (state, tx) => {
    ruling = Ruling { by: tx.user_id, at: tx.now, reason: decision.reason }
    http.json_of(200, view(id, steps.decide_appeal(edit state, id, decision.status, ruling)))
  })
}
