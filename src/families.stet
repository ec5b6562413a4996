// Families and their children. Officers enroll both, so that nobody gets priority from a made-up
// address, or more lottery tickets by entering a child twice.
import error
import json { Json }
import server/http { Created, Reply, Request, Response }
import server/verbs { Verbs }
import ./access { FamilyOrOfficer, Officer }
import ./accounts
import ./fairness
import ./paging { Page, Wanted }
import ./priority { Point }
import ./refuse
import ./state { Child, database, Family, Name, State }
import ./turns

// The match is saved in one change, which has to stay a size that the store can take.
const max_children = 200_000

pub fn add_routes(edit router: http.Router<Text>) {
  router.read("GET /families", list)
  router.read("GET /families/:family", show)
  router.with(turns.may_wait, group => {
    group.write("POST /families", add)
    group.write("PUT /families/:family", correct)
    group.write("POST /families/:family/children", add_child)
  })
}

data Details is Json { name: Name, home: Point }
data NewChild is Json { name: Name }

data ChildName is Json { id: Text, name: Text }
data FamilyView is Json { id: Text, name: Text, home: Point, children: List<ChildName> }

fn view(state: State, id: Str, family: Family) -> FamilyView {
  rows = state.children.all_with_key(it => it.family, id).to_list()
  children = rows.map(((child_id, child)) => ChildName { id: child_id, name: child.name })
  FamilyView { id, name: family.name, home: family.home, children }
}

fn add(officer: Officer, request: Request, details: Details) -> Response {
  turns.write(request, officer.caller, (state, tx) => {
    id = tx.new_id()
    state.families.insert(id, Family { name: details.name, home: details.home })
    accounts.issue_token(edit state, id, :family)
  })
}

fn list(_: Officer, request: Request, wanted: Wanted) -> Page<FamilyView> {
  database.read(request, state => {
    rows = state.families.all()
    paging.of(rows.page(wanted.from, wanted.limit, (id, family) => view(state, id, family)))
  })
}

fn show(viewer: FamilyOrOfficer, request: Request, family: Str) -> FamilyView {
  database.read(request, state => view(state, family, viewer.family(state, family)))
}

fn correct(officer: Officer, request: Request, family: Str, details: Details) -> Response {
  turns.write(request, officer.caller, (state, _) => {
    corrected = Family { name: details.name, home: details.home }
    save_correction(edit state, family, corrected)
    http.json_of(200, view(state, family, corrected))
  })
}

fn save_correction(edit state: State, id: Str, corrected: Family) {
  claim succeeds
    == ((old state).families.row(id) is some(was)
      and (was.home == corrected.home
        or not (old state).is_matched()
        or not fairness.has_applied(old state, id)))

  claim if succeeds { state.families.row(id) == some(corrected) }

  // The home that the match used stays, so that its result can be checked.
  if error.found(state.families.get(id)).home != corrected.home and state.has_applied(id) {
    refuse.if_matched(state)
  }

  state.families.put(id, corrected)
}

fn add_child(officer: Officer, request: Request, family: Str, new: NewChild) -> Response {
  turns.write(request, officer.caller, (state, tx) => {
    if not state.families.has(family) { fail error.not_found() }
    if state.children.size() >= max_children {
      fail error.conflict("A round can have {max_children} children at most.", code: "too_many")
    }

    child = Child { family, name: new.name }
    if state.times_enrolled(child) > 0 {
      fail error.conflict("The family has a child of that name.", code: "already_enrolled")
    }

    id = tx.new_id()
    state.children.insert(id, child)
    Created(ChildName { id, name: new.name }).respond()
  })
}
