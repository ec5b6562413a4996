// Who is calling, and what they may reach.
import codec
import error
import server/auth
import server/config
import server/http { SignedIn }
import server/saved_state
import server/verbs
import ./state { Child, database, Family, Role, State }

// Officers' tokens come from the server's settings, and they issue all the others.
pub fn sign_in(request: http.SignInRequest, officers: config.Tokens) -> auth.SignIn<Text> {
  if auth.verify_token(request.bearer(), officers) is some(proof) {
    return auth.by_proof(proof, Role.officer.number)
  }

  auth.by_hash(request.bearer(), hash => {
    (id, account) =
      database.state().accounts.find(it => it.token_hash, codec.hex(hash)) else return :unknown
    :found(id, account.role.number)
  })
}

pub fn role_of(caller: SignedIn<Text>) -> Role {
  Role.all.first_where(role => role.number == caller.role) else panic("sign_in gives no other role")
}

fn permit(caller: SignedIn<Text>, allowed: [Role]) {
  claim succeeds == any role in allowed { role.number == caller.role }

  if not allowed.has(role_of(caller)) { fail error.forbidden(code: "not_allowed") }
}

// Whether this request's caller has been checked, and isn't a school.
pub spec fn is_no_school() -> Bool {
  any permit(caller, _) returned _ { caller.role != Role.school.number }
}

pub check Officer { pub caller: SignedIn<Text> }

pub Officer is verbs.Caller<Text> {
  checks = ["not a family", "not a school"]
  fn admit(take by: SignedIn<Text>, _given: (), edit _tx: verbs.NoDatabase) -> Officer {
    permit(by, [:officer])
    Officer { caller: by }
  }
}

// A school, acting for itself.
pub check SchoolOffice { pub caller: SignedIn<Text> }

data AtSchool { school: Text }

pub SchoolOffice is verbs.Caller<Text> {
  checks = ["not a family", "not an officer", "own school"]
  fn admit(take by: SignedIn<Text>, given: AtSchool, edit _tx: verbs.NoDatabase) -> SchoolOffice {
    permit(by, [:school])
    if by.id != given.school { fail error.forbidden(code: "not_allowed") }
    SchoolOffice { caller: by }
  }
}

// An officer, or the school in the path.
pub check SchoolOrOfficer { caller: SignedIn<Text> }

pub SchoolOrOfficer is verbs.Caller<Text> {
  checks = ["not a family", "own school"]
  fn admit(
    take by: SignedIn<Text>,
    given: AtSchool,
    edit _tx: verbs.NoDatabase,
  ) -> SchoolOrOfficer {
    permit(by, if by.id == given.school { [:school, :officer] } else { [:officer] })
    SchoolOrOfficer { caller: by }
  }
}

// A caller who may read applications. A family may read only its own.
pub check FamilyOrOfficer { pub caller: SignedIn<Text> }

pub FamilyOrOfficer is verbs.Caller<Text> {
  checks = ["not a school"]
  fn admit(take by: SignedIn<Text>, _given: (), edit _tx: verbs.NoDatabase) -> FamilyOrOfficer {
    permit(by, [:family, :officer])
    FamilyOrOfficer { caller: by }
  }
}

fn FamilyOrOfficer.may_see(self, family: Str) -> Bool {
  role_of(@caller) is :officer or @caller.id == family
}

spec fn FamilyOrOfficer.is_officer_or(self, family: Str) -> Bool {
  @caller.role == Role.officer.number or @caller.id == family
}

// Another family gets 404, as if it didn't exist.
pub fn FamilyOrOfficer.family(self, state: State, id: Str) -> Family {
  claim succeeds == (state.families.row(id) is not none and @is_officer_or(id))

  if not @may_see(id) { fail error.not_found() }
  error.found(state.families.get(id))
}

pub fn FamilyOrOfficer.child(self, state: State, id: Str) -> Child {
  claim succeeds == (state.children.row(id) is some(child) and @is_officer_or(child.family))

  child = error.found(state.children.get(id))
  if not @may_see(child.family) { fail error.not_found() }
  child
}

// A family, acting for the child in the path. A child never changes family, so this can be checked
// before a change begins.
pub check Parent { pub caller: SignedIn<Text> }

data ForChild { child: Text }

pub Parent is verbs.Caller<Text> {
  checks = ["not a school", "not an officer", "own child"]
  fn admit(take by: SignedIn<Text>, given: ForChild, edit _tx: verbs.NoDatabase) -> Parent {
    claim before saved_state.Database.state { is_no_school() }

    permit(by, [:family])
    if database.state().children.get(given.child)?.family != some(by.id) { fail error.not_found() }
    Parent { caller: by }
  }
}
