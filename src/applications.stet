// Each child's application: the schools that their family has ranked, and what came of it.
import error
import json { Json }
import server/http { Request, Response }
import server/verbs { Verbs }
import ./access { FamilyOrOfficer, Officer, Parent }
import ./bodies { NoBody }
import ./moves
import ./paging { Page, Wanted }
import ./refuse
import ./state { Child, Choices, database, Place, Ranking, State }
import ./turns

pub fn add_routes(edit router: http.Router<Text>) {
  router.read("GET /children", list)
  router.read("GET /unplaced", list_unplaced)
  router.read("GET /children/:child", show)
  router.with(turns.may_wait, group => {
    group.write("PUT /children/:child/ranking", set_ranking)
    group.write("POST /children/:child/late-choices", add_late_choices)
    group.write("POST /children/:child/withdrawal", withdraw)
    group.write("DELETE /children/:child/withdrawal", undo_withdrawal)
  })
}

data ApplicationView {
  id: Text,
  name: Text,
  family: Text,
  ranking: List<Text>,
  late_choices: List<Text>,
  matched_school: Text?,
  place: Place?,
  waiting_for: List<Text>,
}

ApplicationView is Json { writes_null = true }

fn view(state: State, id: Str, child: Child) -> ApplicationView {
  ApplicationView {
    id,
    name: child.name,
    family: child.family,
    ranking: state.ranking_of(id),
    late_choices: state.late_choices_of(id),
    matched_school: state.results.get(id),
    place: state.places.get(id),
    waiting_for: state.waits_of(id),
  }
}

fn list(_: Officer, request: Request, wanted: Wanted) -> Page<ApplicationView> {
  database.read(request, state => {
    rows = state.children.all()
    paging.of(rows.page(wanted.from, wanted.limit, (id, child) => view(state, id, child)))
  })
}

fn list_unplaced(_: Officer, request: Request, wanted: Wanted) -> Page<ApplicationView> {
  database.read(request, state => {
    refuse.unless_matched(state)
    paging.of(state.children.all().page<ApplicationView>(wanted.from, wanted.limit, (id, child) => {
      if state.places.has(id) or state.withdrawn.has(id) { return none }
      view(state, id, child)
    }))
  })
}

fn show(viewer: FamilyOrOfficer, request: Request, child: Str) -> ApplicationView {
  database.read(request, state => view(state, child, viewer.child(state, child)))
}

data NewRanking is Json { schools: Choices }

fn set_ranking(parent: Parent, request: Request, child: Str, new: NewRanking) -> Response {
  turns.write(request, parent.caller, (state, tx) => {
    refuse.if_closed(state, tx.now)
    check_schools(state, new.schools)
    state.rankings.put(child, Ranking { schools: Frozen.of(new.schools) })
    http.empty(204)
  })
}

fn check_schools(state: State, chosen: [Text]) {
  for at, school in chosen {
    refuse.unless_published(state, school)
    error.check(not chosen[..at].has(school), "A school is ranked twice.", code: "repeated_school")
  }
}

fn add_late_choices(parent: Parent, request: Request, child: Str, new: NewRanking) -> Response {
  turns.write(request, parent.caller, (state, _) => {
    choose_late(edit state, child, new.schools)
    http.empty(204)
  })
}

// Puts a child who has no place on more waiting lists.
pub fn choose_late(edit state: State, child: Str, added: [Text]) {
  refuse.unless_matched(state)
  error.check(not added.is_empty(), "Choose at least one school.", code: "no_schools")
  check_schools(state, added)
  if state.places.has(child) {
    fail error.conflict("The child has a place.", code: "already_placed")
  }

  if state.has_left_waiting_lists(child) {
    fail error.conflict("The child has left the waiting lists.", code: "left_waiting_lists")
  }

  // Otherwise a child could get back on a list that they've left.
  earlier = state.choices_of(child)
  if added.any(school => earlier.has(school)) {
    fail error.conflict("A school has been chosen already.", code: "already_chosen")
  }

  late = Choices.of(state.late_choices_of(child) + added)
    else fail error.conflict("A child can have 30 late choices at most.", code: "too_many")
  state.late_choices.put(child, Ranking { schools: Frozen.of(late) })
  state.withdrawn.remove(child)
}

// Before the deadline, a family withdraws by ranking no schools.
fn withdraw(parent: Parent, request: Request, child: Str, _: NoBody) -> Response {
  turns.write(request, parent.caller, (state, _) => {
    refuse.unless_matched(state)
    moves.withdraw(edit state, child)
    http.empty(204)
  })
}

fn undo_withdrawal(parent: Parent, request: Request, child: Str, _: NoBody) -> Response {
  turns.write(request, parent.caller, (state, _) => {
    refuse.unless_matched(state)
    moves.undo_withdrawal(edit state, child)
    http.empty(204)
  })
}
