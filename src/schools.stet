// The district's schools.
import json { Json }
import server/http { Request, Response }
import server/verbs { Verbs }
import ./access { Officer }
import ./accounts
import ./state { database, Name, School }

pub fn add_routes(edit router: http.Router<Text>) { router.write("POST /schools", add) }

data NewSchool is Json { name: Name }

fn add(officer: Officer, request: Request, new: NewSchool) -> Response {
  database.write(request, officer.caller, (state, tx) => {
    id = tx.new_id()
    state.schools.insert(id, School { name: new.name })
    accounts.issue_token(edit state, id, :school)
  })
}
