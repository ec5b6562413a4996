// The district's schools, and the capacities and priority rules that they publish.
import error
import json { Json }
import server/http { Request, Response, SignedIn }
import server/verbs { Verbs }
import ./access { Officer }
import ./accounts
import ./paging { Page, Wanted }
import ./privacy
import ./state { Name, Policy, School, State }
import ./steps
import ./turns

pub fn add_routes(edit router: http.Router<Text>) {
  router.read("GET /schools", list)
  router.read("GET /schools/:school", show)
  router.with(turns.may_wait, group => {
    group.write("POST /schools", add)
    group.write("PUT /schools/:school/policy", privacy.publish)
  })
}

data NewSchool is Json { name: Name }

fn add(officer: Officer, request: Request, new: NewSchool) -> Response {
  turns.write(request, officer.caller, (state, tx) => {
    accounts.show_token(steps.add_school(edit state, edit tx, new.name))
  })
}

pub data SchoolView { id: Text, name: Text, policy: Policy? }
pub SchoolView is Json { writes_null = true }

fn view(id: Str, school: School) -> SchoolView {
  SchoolView { id, name: school.name, policy: school.policy }
}

pub fn directory(state: State, wanted: Wanted) -> Page<SchoolView> {
  paging.of(state.schools.all().page(wanted.from, wanted.limit, (id, school) => view(id, school)))
}

pub fn entry(state: State, school: Str) -> SchoolView {
  view(school, error.found(state.schools.get(school)))
}

fn list(_: SignedIn<Text>, request: Request, wanted: Wanted) -> Response {
  privacy.ask(request, :schools(wanted))
}

fn show(_: SignedIn<Text>, request: Request, school: Str) -> Response {
  privacy.ask(request, :school(school))
}

// Its route is in privacy.stet, since a school calls it.
pub fn set_policy(edit state: State, now: Moment, school: Str, policy: Policy) -> Response {
  http.json_of(200, view(school, steps.set_policy(edit state, now, school, policy)))
}
