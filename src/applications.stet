// Each child's application: the schools that their family has ranked, and what came of it.
import error
import json { Json }
import server/http { Request, Response }
import server/verbs { Verbs }
import ./access { FamilyOrOfficer, Officer, Parent }
import ./moves
import ./paging { Page, Wanted }
import ./round
import ./schools
import ./state { Child, Choices, database, Place, Ranking, State }

pub fn add_routes(edit router: http.Router<Text>) {
  router.read("GET /children", list)
  router.read("GET /children/:child", show)
  router.write("PUT /children/:child/ranking", set_ranking)
  router.write("POST /children/:child/withdrawal", withdraw)
}

data ApplicationView {
  id: Text,
  name: Text,
  family: Text,
  ranking: List<Text>,
  matched_school: Text?,
  place: Place?,
  waiting_for: List<Text>,
}

ApplicationView is Json { writes_null = true }

fn view(state: State, id: Str, child: Child) -> ApplicationView {
  ApplicationView {
    id,
    name: child.name,
    family: child.family,
    ranking: state.choices_of(id),
    matched_school: state.results.get(id),
    place: state.places.get(id),
    waiting_for: state.waits_of(id),
  }
}

fn list(_: Officer, request: Request, wanted: Wanted) -> Page<ApplicationView> {
  database.read(request, state => {
    rows = state.children.all()
    paging.of(rows.page(wanted.from, wanted.limit, (id, child) => view(state, id, child)))
  })
}

fn show(viewer: FamilyOrOfficer, request: Request, child: Str) -> ApplicationView {
  database.read(request, state => view(state, child, viewer.child(state, child)))
}

data NewRanking is Json { schools: Choices }

fn set_ranking(parent: Parent, request: Request, child: Str, new: NewRanking) -> Response {
  database.write(request, parent.caller, (state, tx) => {
    round.refuse_if_closed(state, tx.now)
    for at, school in new.schools {
      schools.require_published(state, school)
      error.check(
        not new.schools[..at].has(school),
        "A school is ranked twice.",
        code: "repeated_school",
      )
    }

    state.rankings.put(child, Ranking { schools: Frozen.of(new.schools) })
    http.empty(204)
  })
}

// Before the deadline, a family withdraws by ranking no schools.
fn withdraw(parent: Parent, request: Request, child: Str) -> Response {
  database.write(request, parent.caller, (state, _) => {
    round.refuse_unless_matched(state)
    moves.withdraw(edit state, child)
    http.empty(204)
  })
}
