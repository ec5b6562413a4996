// Families and their children. Officers enroll both, so that nobody gets priority from a made-up
// address, or more lottery tickets by entering a child twice.
import json { Json }
import server/http { Created, Reply, Request, Response }
import server/verbs { Verbs }
import ./access { FamilyOrOfficer, Officer }
import ./accounts
import ./paging { Page, Wanted }
import ./priority { Point }
import ./state { Child, database, Family, Name, State }
import ./steps
import ./turns

pub fn add_routes(edit router: http.Router<Text>) {
  router.read("GET /families", list)
  router.read("GET /families/:family", show)
  router.with(turns.may_wait, group => {
    group.write("POST /families", add)
    group.write("PUT /families/:family", correct)
    group.write("POST /families/:family/children", add_child)
  })
}

data Details is Json { name: Name, home: Point }
data NewChild is Json { name: Name }

data ChildName is Json { id: Text, name: Text }
data FamilyView is Json { id: Text, name: Text, home: Point, children: List<ChildName> }

fn view(state: State, id: Str, family: Family) -> FamilyView {
  rows = state.children.all_with_key(it => it.family, id).to_list()
  children = rows.map(((child_id, child)) => ChildName { id: child_id, name: child.name })
  FamilyView { id, name: family.name, home: family.home, children }
}

fn add(officer: Officer, request: Request, details: Details) -> Response {
  turns.write(request, officer.caller, (state, tx) => {
    family = Family { name: details.name, home: details.home }
    accounts.show_token(steps.add_family(edit state, edit tx, family))
  })
}

fn list(_: Officer, request: Request, wanted: Wanted) -> Page<FamilyView> {
  database.read(request, state => {
    rows = state.families.all()
    paging.of(rows.page(wanted.from, wanted.limit, (id, family) => view(state, id, family)))
  })
}

fn show(viewer: FamilyOrOfficer, request: Request, family: Str) -> FamilyView {
  database.read(request, state => view(state, family, viewer.family(state, family)))
}

fn correct(officer: Officer, request: Request, family: Str, details: Details) -> Response {
  turns.write(request, officer.caller, (state, _) => {
    corrected = Family { name: details.name, home: details.home }
    steps.correct_family(edit state, family, corrected)
    http.json_of(200, view(state, family, corrected))
  })
}

fn add_child(officer: Officer, request: Request, family: Str, new: NewChild) -> Response {
  turns.write(request, officer.caller, (state, tx) => {
    id = steps.add_child(edit state, edit tx, Child { family, name: new.name })
    Created(ChildName { id, name: new.name }).respond()
  })
}
