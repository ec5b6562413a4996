// Each child's application: the schools that their family has ranked, and what came of it.
import json { Json }
import server/http { Request, Response }
import server/verbs { Verbs }
import ./access { FamilyOrOfficer, Officer, Parent }
import ./bodies { NoBody }
import ./paging { Page, Wanted }
import ./refuse
import ./state { Child, Choices, database, Place, State }
import ./steps
import ./turns

pub fn add_routes(edit router: http.Router<Text>) {
  router.read("GET /children", list)
  router.read("GET /unplaced", list_unplaced)
  router.read("GET /children/:child", show)
  router.with(turns.may_wait, group => {
    group.write("PUT /children/:child/ranking", set_ranking)
    group.write("POST /children/:child/late-choices", add_late_choices)
    group.write("POST /children/:child/withdrawal", withdraw)
    group.write("DELETE /children/:child/withdrawal", undo_withdrawal)
  })
}

data ApplicationView {
  id: Text,
  name: Text,
  family: Text,
  ranking: List<Text>,
  late_choices: List<Text>,
  matched_school: Text?,
  place: Place?,
  waiting_for: List<Text>,
}

ApplicationView is Json { writes_null = true }

fn view(state: State, id: Str, child: Child) -> ApplicationView {
  ApplicationView {
    id,
    name: child.name,
    family: child.family,
    ranking: state.ranking_of(id),
    late_choices: state.late_choices_of(id),
    matched_school: state.results.get(id),
    place: state.places.get(id),
    waiting_for: state.waits_of(id),
  }
}

fn list(_: Officer, request: Request, wanted: Wanted) -> Page<ApplicationView> {
  database.read(request, state => {
    rows = state.children.all()
    paging.of(rows.page(wanted.from, wanted.limit, (id, child) => view(state, id, child)))
  })
}

fn list_unplaced(_: Officer, request: Request, wanted: Wanted) -> Page<ApplicationView> {
  database.read(request, state => {
    refuse.unless_matched(state)
    paging.of(state.children.all().page<ApplicationView>(wanted.from, wanted.limit, (id, child) => {
      if state.places.has(id) or state.withdrawn.has(id) { return none }
      view(state, id, child)
    }))
  })
}

fn show(viewer: FamilyOrOfficer, request: Request, child: Str) -> ApplicationView {
  database.read(request, state => view(state, child, viewer.child(state, child)))
}

data NewRanking is Json { schools: Choices }

fn set_ranking(parent: Parent, request: Request, child: Str, new: NewRanking) -> Response {
  turns.write(request, parent.caller, (state, tx) => {
    steps.set_ranking(edit state, tx.now, child, new.schools)
    http.empty(204)
  })
}

data NewLateChoices is Json { schools: Choices }

fn add_late_choices(parent: Parent, request: Request, child: Str, new: NewLateChoices) -> Response {
  turns.write(request, parent.caller, (state, _) => {
    steps.choose_late(edit state, child, new.schools)
    http.empty(204)
  })
}

// Before the deadline, a family withdraws by ranking no schools.
fn withdraw(parent: Parent, request: Request, child: Str, _: NoBody) -> Response {
  turns.write(request, parent.caller, (state, _) => {
    steps.withdraw(edit state, child)
    http.empty(204)
  })
}

fn undo_withdrawal(parent: Parent, request: Request, child: Str, _: NoBody) -> Response {
  turns.write(request, parent.caller, (state, _) => {
    steps.undo_withdrawal(edit state, child)
    http.empty(204)
  })
}
