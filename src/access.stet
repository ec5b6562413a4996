// Who is calling, and what they may reach.
import error
import server/auth
import server/config
import server/http { SignedIn }
import server/verbs
import ./state { Role }

// Officers' tokens come from the server's settings.
pub fn sign_in(request: http.SignInRequest, officers: config.Tokens) -> auth.SignIn<Text> {
  auth.by_proof(auth.verify_token(request.bearer(), officers), Role.officer.number)
}

fn permit(caller: SignedIn<Text>, allowed: [Role]) {
  if not allowed.any(role => role.number == caller.role) {
    fail error.forbidden(code: "not_allowed")
  }
}

pub check Officer { pub caller: SignedIn<Text> }

pub Officer is verbs.Caller<Text> {
  checks = ["not a family", "not a school"]
  fn admit(take by: SignedIn<Text>, _given: (), edit _tx: verbs.NoDatabase) -> Officer {
    permit(by, [:officer])
    Officer { caller: by }
  }
}
