// The refusals that several routes share.
import error
import ./state { State }

pub fn if_closed(state: State, now: Moment) {
  if state.is_closed(now) {
    fail error.conflict("The deadline has passed.", code: "closed")
  }
}

pub fn if_matched(state: State) {
  if state.is_matched() {
    fail error.conflict("The match has been run.", code: "already_matched")
  }
}

pub fn unless_matched(state: State) {
  if not state.is_matched() {
    fail error.conflict("The match hasn't been run.", code: "not_matched")
  }
}

// For a school that a request's path names.
pub fn unless_school_exists(state: State, school: Str) {
  if not state.schools.has(school) { fail error.not_found() }
}

// For a school that a request's body names.
pub fn unless_published(state: State, school: Str) {
  is_published = state.schools.get(school) is some(found) and found.policy is not none
  error.check(is_published, "No such school has published a policy.", code: "unknown_school")
}
