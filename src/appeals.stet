// Appeals. After the match, a family may ask for a place at any school, and an officer decides.
import error
import json { Json }
import server/http { Created, Reply, Request, Response }
import server/verbs { Verbs }
import ./access { FamilyOrOfficer, Officer, Parent }
import ./bodies { NoBody }
import ./paging { Page, Wanted }
import ./refuse
import ./state { Appeal, AppealStatus, database, Ruling, State, Statement }
import ./steps
import ./turns

const max_appeals_per_child = 60

pub fn add_routes(edit router: http.Router<Text>) {
  router.read("GET /children/:child/appeals", list_for_child)
  router.read("GET /appeals", list)
  router.with(turns.may_wait, group => {
    group.write("POST /children/:child/appeals", add)
    group.write("DELETE /children/:child/appeals/:id", withdraw)
    group.write("POST /appeals/:id/decision", decide)
  })
}

data AppealView {
  id: Text,
  child: Text,
  school: Text,
  grounds: Text,
  leave_waiting_lists: Bool,
  status: AppealStatus,
  ruling: Ruling?,
}

AppealView is Json { writes_null = true }

fn view(id: Str, appeal: Appeal) -> AppealView {
  Appeal { child, school, grounds, leave_waiting_lists, status, ruling } = appeal
  AppealView { id, child, school, grounds, leave_waiting_lists, status, ruling }
}

data NewAppeal is Json { school: Text, grounds: Statement, leave_waiting_lists: Bool = false }

fn add(parent: Parent, request: Request, child: Str, new: NewAppeal) -> Response {
  turns.write(request, parent.caller, (state, tx) => {
    refuse.unless_matched(state)
    refuse.unless_published(state, new.school)
    refuse_needless(state, child, new.school)
    id = tx.new_id()
    NewAppeal { school, grounds, leave_waiting_lists } = new
    appeal = Appeal { child, school, grounds, leave_waiting_lists }
    state.appeals.insert(id, appeal)
    Created(view(id, appeal)).respond()
  })
}

fn refuse_needless(state: State, child: Str, school: Str) {
  if state.places.get(child)?.school == some(school) {
    fail error.conflict("The child has a place there.", code: "already_placed")
  }

  earlier = state.appeals.all_with_key(it => it.child, child).values()
  if earlier.any(appeal => appeal.school == school and appeal.status is :open | :dismissed) {
    fail error.conflict(
      "An appeal for that school is open, or was dismissed.",
      code: "already_appealed",
    )
  }

  if earlier.size >= max_appeals_per_child {
    fail error.conflict(
      "A child can have {max_appeals_per_child} appeals at most.",
      code: "too_many",
    )
  }
}

fn list_for_child(
  viewer: FamilyOrOfficer,
  request: Request,
  child: Str,
  wanted: Wanted,
) -> Page<AppealView> {
  database.read(request, state => {
    _ = viewer.child(state, child)
    rows = state.appeals.all_with_key(it => it.child, child)
    paging.of(rows.page(wanted.from, wanted.limit, (id, appeal) => view(id, appeal)))
  })
}

data Filter is http.Query { status: AppealStatus = :open }

fn list(_: Officer, request: Request, filter: Filter, wanted: Wanted) -> Page<AppealView> {
  database.read(request, state => {
    rows = state.appeals.all_with_key(it => it.status, filter.status.name)
    paging.of(rows.page(wanted.from, wanted.limit, (id, appeal) => view(id, appeal)))
  })
}

fn refuse_unless_open(appeal: Appeal) {
  if appeal.status is not :open {
    fail error.conflict("The appeal is {appeal.status}.", code: "not_open")
  }
}

fn withdraw(parent: Parent, request: Request, child: Str, id: Str, _: NoBody) -> Response {
  turns.write(request, parent.caller, (state, _) => {
    appeal = error.found(state.appeals.get(id))
    if appeal.child != child { fail error.not_found() }
    refuse_unless_open(appeal)
    state.appeals.put(id, Appeal { ..appeal, status: :withdrawn })
    http.empty(204)
  })
}

type Verdict = upheld | dismissed
data Decision is Json { status: Verdict, reason: Statement }

fn decide(officer: Officer, request: Request, id: Str, decision: Decision) -> Response {
  turns.write(request, officer.caller, (state, tx) => {
    appeal = error.found(state.appeals.get(id))
    refuse_unless_open(appeal)
    ruling = Ruling { by: tx.user_id, at: tx.now, reason: decision.reason }
    match decision.status {
      :upheld => steps.uphold(edit state, id, appeal, ruling)
      :dismissed => state.appeals.put(id, Appeal { ..appeal, status: :dismissed, ruling })
    }

    http.json_of(200, view(id, state.appeals.get(id) else panic("it was just saved")))
  })
}
