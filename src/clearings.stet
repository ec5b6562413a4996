// Clearings, in which an officer fills every vacancy from the waiting lists at once.
import error
import json { Json }
import server/http { Created, Reply, Request, Response }
import server/verbs { Verbs }
import ./access { Officer }
import ./bodies { NoBody }
import ./paging { Page, Wanted }
import ./refuse
import ./state { Clearing, database }
import ./steps
import ./turns

pub fn add_routes(edit router: http.Router<Text>) {
  router.read("GET /clearings", list)
  router.read("GET /clearings/:id/moves", list_moves)
  router.with(turns.whole_district, group => group.write("POST /clearings", run))
}

data ClearingView is Json { id: Text, by: Text, at: Moment, moved: Int }

fn view(id: Str, clearing: Clearing) -> ClearingView {
  ClearingView { id, by: clearing.by, at: clearing.at, moved: clearing.moved }
}

fn run(officer: Officer, request: Request, _: NoBody) -> Response {
  turns.write_alone(request, officer.caller, (state, tx) => {
    (id, clearing) = steps.run_clearing(edit state, edit tx)
    Created(view(id, clearing)).respond()
  })
}

fn list(_: Officer, request: Request, wanted: Wanted) -> Page<ClearingView> {
  database.read(request, state => {
    refuse.unless_matched(state)
    paging.of(state.clearings.all().page(wanted.from, wanted.limit, (id, row) => view(id, row)))
  })
}

data MoveView { child: Text, from: Text?, to: Text }
MoveView is Json { writes_null = true }

fn list_moves(_: Officer, request: Request, id: Str, wanted: Wanted) -> Page<MoveView> {
  database.read(request, state => {
    refuse.unless_matched(state)
    if not state.clearings.has(id) { fail error.not_found() }
    rows = state.clearing_moves.all().under(id)
    paging.of(rows.page(wanted.from, wanted.limit, ((_, child), move) => {
      MoveView { child, from: move.from, to: move.to }
    }))
  })
}
