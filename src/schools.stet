// The district's schools.
import json { Json }
import server/http { Created, Reply, Request, Response }
import server/verbs { Verbs }
import ./access { Officer }
import ./state { database, Name, School }

pub fn add_routes(edit router: http.Router<Text>) { router.write("POST /schools", add) }

data NewSchool is Json { name: Name }
data SchoolView is Json { id: Text, name: Text }

fn add(officer: Officer, request: Request, new: NewSchool) -> Response {
  database.write(request, officer.caller, (state, tx) => {
    id = tx.new_id()
    state.schools.insert(id, School { name: new.name })
    Created(SchoolView { id, name: new.name }).respond()
  })
}
