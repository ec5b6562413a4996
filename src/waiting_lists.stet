// Waiting lists. Schools don't see them, since being on one shows what a family prefers.
import error
import json { Json }
import server/http { Request, Response, SignedIn }
import server/slots
import server/verbs { Verbs }
import ./access { FamilyOrOfficer, Officer, Parent }
import ./bodies { NoBody }
import ./paging { PageSize }
import ./refuse
import ./state { database }
import ./steps
import ./turns
import ./waiting_order

// For a route that reads a whole list. Every child in the district may be on it.
const whole_list = http.Options { cpu: 20s, time_limit: 1m }

pub fn add_routes(edit router: http.Router<Text>) {
  router.with(
    turns.may_wait,
    group => group.write("DELETE /children/:child/waiting-lists/:school", leave),
  )

  router.with(whole_list, group => {
    group.read("GET /children/:child/waiting-lists/:school", show_position)
    group.read("GET /schools/:school/waiting-list", show)
  })

  // An admission writes alone, as the match and a clearing do. But it puts only one list in order,
  // so it needs no more than a read of that list does.
  router.with(whole_list, group => group.write("POST /schools/:school/admissions", admit_next))
}

// Only the head of a list is shown, so there's no `from`.
data HeadSize is http.Query { limit: PageSize = 100 }
data WaitingList is Json { waiting: Int, first: List<Text> }

// A caller's lists are read one at a time, so that nobody can keep every core busy.
fn one_at_a_time<T>(caller: SignedIn<Text>, answer: fn() -> T fails error.Error) -> T {
  slots.run_when_free("waiting lists for {caller.id}", () => 1, 30s, answer)
    else fail error.new(429, "Too many of your requests are waiting.", code: "busy")
}

fn show(officer: Officer, request: Request, school: Str, head: HeadSize) -> WaitingList {
  one_at_a_time(officer.caller, () => database.read(request, state => {
    refuse.unless_school_exists(state, school)
    children = waiting_order.waiting_list(state, school)
    WaitingList { waiting: children.size, first: copy children.first_items(head.limit) }
  }))
}

data Position is Json { position: Int }

fn show_position(viewer: FamilyOrOfficer, request: Request, child: Str, school: Str) -> Position {
  one_at_a_time(viewer.caller, () => database.read(request, state => {
    _ = viewer.child(state, child)
    Position { position: error.found(waiting_order.position(state, school, child)) }
  }))
}

data Admitted is Json { child: Text }

fn admit_next(officer: Officer, request: Request, school: Str, _: NoBody) -> Response {
  turns.write_alone(request, officer.caller, (state, _) => {
    http.json_of(200, Admitted { child: steps.admit_next(edit state, school) })
  })
}

fn leave(parent: Parent, request: Request, child: Str, school: Str, _: NoBody) -> Response {
  turns.write(request, parent.caller, (state, _) => {
    steps.leave_waiting_list(edit state, child, school)
    http.empty(204)
  })
}
