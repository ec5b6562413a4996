// Enrolling schools, families and children, and issuing their tokens.
part of steps

// The match is saved in one change, which has to stay a size that the store can take.
const max_children = 200_000

// A family's or a school's id, with its new token.
pub data Issued { id: Text, token: NewToken }

pub fn add_school(edit state: State, edit tx: Tx, name: Name) -> Issued {
  id = tx.new_id()
  state.schools.insert(id, School { name })
  issue_token(edit state, id, :school)
}

pub fn add_family(edit state: State, edit tx: Tx, family: Family) -> Issued {
  id = tx.new_id()
  state.families.insert(id, family)
  issue_token(edit state, id, :family)
}

pub fn replace_token(edit state: State, id: Str) -> Issued {
  role = error.found(state.accounts.get(id)).role
  issue_token(edit state, id, role)
}

// Gives an account a new token in place of any that it had.
fn issue_token(edit state: State, id: Str, role: Role) -> Issued {
  token = auth.new_token()
  state.accounts.put(id, Account { role, token_hash: codec.hex(token.hash) })
  Issued { id, token }
}

pub fn correct_family(edit state: State, id: Str, corrected: Family) {
  claim succeeds
    == ((old state).families.row(id) is some(was)
      and (was.home == corrected.home
        or not (old state).is_matched()
        or not fairness.has_applied(old state, id)))

  claim if succeeds { state.families.row(id) == some(corrected) }

  // The home that the match used stays, so that its result can be checked.
  if error.found(state.families.get(id)).home != corrected.home and state.has_applied(id) {
    refuse.if_matched(state)
  }

  state.families.put(id, corrected)
}

// Returns the child's id.
pub fn add_child(edit state: State, edit tx: Tx, child: Child) -> Text {
  if not state.families.has(child.family) { fail error.not_found() }
  if state.children.size() >= max_children {
    fail error.conflict("A round can have {max_children} children at most.", code: "too_many")
  }

  if state.times_enrolled(child) > 0 {
    fail error.conflict("The family has a child of that name.", code: "already_enrolled")
  }

  id = tx.new_id()
  state.children.insert(id, child)
  id
}
