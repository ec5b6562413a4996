// The children who have a place at a school. It's all that a school is told about any child, and is
// in the order that they were enrolled, with nothing on how they came by their places.
import json { Json }
import server/http { Request, Response }
import server/verbs { Verbs }
import ./access { SchoolOrOfficer }
import ./paging { Page, Wanted }
import ./privacy
import ./refuse
import ./state { State }

pub fn add_routes(edit router: http.Router<Text>) {
  router.read("GET /schools/:school/roster", show)
}

pub data Entry is Json { id: Text, name: Text }

pub fn roster(state: State, school: Str, wanted: Wanted) -> Page<Entry> {
  // It has only the school's own children.
  claim if succeeds {
    every entry in result.items { state.places.row(entry.id)?.school == some(school) }
  }

  // An entry is the child's id and name, and so says nothing of how they came by their place.
  claim if succeeds {
    every entry in result.items {
      state.children.row(entry.id) is some(child)
        and entry == Entry { id: entry.id, name: child.name }
    }
  }

  refuse.unless_school_exists(state, school)
  rows = state.places.all_with_key(it => it.school, school)
  paging.of(rows.page(wanted.from, wanted.limit, (id, _) => {
    Entry { id, name: state.children.get(id)?.name else panic("a child is never removed") }
  }))
}

fn show(_: SchoolOrOfficer, request: Request, school: Str, wanted: Wanted) -> Response {
  privacy.ask(request, :roster(school, wanted))
}
