// The tokens that officers issue to families and schools.
import json { Json }
import server/http { Request, Response, SignedIn }
import server/verbs { Verbs }
import ./access { Officer }
import ./bodies { NoBody }
import ./state { Role }
import ./steps
import ./turns

pub fn add_routes(edit router: http.Router<Text>) {
  router.read("GET /me", show_caller)
  router.with(turns.may_wait, group => group.write("POST /accounts/:id/token", replace_token))
}

// Only a token's hash is saved, so this response is the one time that it's shown.
pub fn show_token(issued: steps.Issued) -> Response {
  http.json(201, json.object().put("id", issued.id).finish()).with_token("token", issued.token)
}

data CallerView is Json { id: Text, role: Role }

fn show_caller(caller: SignedIn<Text>) -> CallerView {
  CallerView { id: caller.id, role: access.role_of(caller) }
}

fn replace_token(officer: Officer, request: Request, id: Str, _: NoBody) -> Response {
  turns.write(request, officer.caller, (state, _) => {
    show_token(steps.replace_token(edit state, id))
  })
}
