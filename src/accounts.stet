// The tokens that officers issue to families and schools.
import codec
import error
import json { Json }
import server/auth
import server/http { Request, Response, SignedIn }
import server/verbs { Verbs }
import ./access { Officer }
import ./bodies { NoBody }
import ./state { Account, Role, State }
import ./turns

pub fn add_routes(edit router: http.Router<Text>) {
  router.read("GET /me", show_caller)
  router.with(turns.may_wait, group => group.write("POST /accounts/:id/token", replace_token))
}

// Gives an account a new token in place of any that it had. Only the token's hash is saved, so the
// response is the one time that it's shown.
pub fn issue_token(edit state: State, id: Str, role: Role) -> Response {
  token = auth.new_token()
  state.accounts.put(id, Account { role, token_hash: codec.hex(token.hash) })
  http.json(201, json.object().put("id", id).finish()).with_token("token", token)
}

data CallerView is Json { id: Text, role: Role }

fn show_caller(caller: SignedIn<Text>) -> CallerView {
  CallerView { id: caller.id, role: access.role_of(caller) }
}

fn replace_token(officer: Officer, request: Request, id: Str, _: NoBody) -> Response {
  turns.write(request, officer.caller, (state, _) => {
    role = error.found(state.accounts.get(id)).role
    issue_token(edit state, id, role)
  })
}
