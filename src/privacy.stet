// A school's only way to the stored data, which main.stet proves of every route. What it's told
// here is proved not to depend on any family's ranking, other than through who has a place.
import error
import server/http { Request, Response }
import ./access { SchoolOffice }
import ./paging { Wanted }
import ./rosters
import ./round
import ./schools
import ./seats
import ./state { database, Policy, Ruling, State }
import ./turns

pub type Question =
  | round(Moment)
  | deadlines(Wanted)
  | schools(Wanted)
  | school(Text)
  | seats(Text)
  | roster(Text, Wanted)

// The proofs below are of `reply` and `schools.set_policy`, so put nothing else in these two.
pub fn ask(request: Request, question: Question) -> Response {
  allow_one_read()
  database.read(request, state => reply(state, question))
}

pub fn publish(office: SchoolOffice, request: Request, school: Str, policy: Policy) -> Response {
  allow_one_write()
  turns.write(
    request,
    office.caller,
    (state, tx) => schools.set_policy(edit state, tx.now, school, policy),
  )
}

// main.stet's claims count these calls, which no other module can make.
fn allow_one_read() {}

fn allow_one_write() {}

fn reply(state: State, question: Question) -> Response {
  match question {
    :round(now) => http.json_of(200, round.view(state, now))
    :deadlines(wanted) => http.json_of(200, round.deadlines(state, wanted))
    :schools(wanted) => http.json_of(200, schools.directory(state, wanted))
    :school(id) => http.json_of(200, schools.entry(state, id))
    :seats(id) => http.json_of(200, seats.seats(state, id))
    :roster(id, wanted) => http.json_of(200, rosters.roster(state, id, wanted))
  }
}

// Nothing calls the rest of this file.

type Outcome = replied(Response) | refused(error.Error)

fn outcome(respond: fn() -> Response fails error.Error) -> Outcome {
  :replied(respond() catch refusal { return :refused(refusal) })
}

// A table that's added to State is kept from schools, unless it's listed here.
fn with_other_secrets(state: State, take other: State) -> State {
  State {
    ..other,
    round: state.round,
    deadlines: copy state.deadlines,
    schools: copy state.schools,
    children: copy state.children,
    places: copy state.places,
    extra_seats: copy state.extra_seats,
  }
}

pub fn rankings_change_no_answer(state: State, other: State, question: Question) -> ProofOnly<Bool>
    fails nothing {
  claim result

  swapped = with_other_secrets(state, copy other)
  (real, imagined) =
    (outcome(() => reply(state, question)), outcome(() => reply(swapped, question)))
  proof_only(identical(real, imagined))
}

pub fn rankings_change_no_publishing(
  edit state: State,
  other: State,
  now: Moment,
  school: Str,
  policy: Policy,
) -> ProofOnly<Bool> fails nothing {
  claim result

  var swapped = with_other_secrets(state, copy other)
  real = outcome(() => schools.set_policy(edit state, now, school, policy))

  // allow(lost-edit): only the reply is compared.
  imagined = outcome(() => schools.set_policy(edit swapped, now, school, policy))
  proof_only(identical(real, imagined))
}

// An officer's reason for an extra seat may say what a family preferred.
pub fn reasons_change_no_answer(
  edit state: State,
  seat: (Text, Text),
  other: Ruling,
  question: Question,
) -> ProofOnly<Bool> fails nothing {
  claim result

  if not state.extra_seats.has(seat) { return proof_only(true) }
  real = outcome(() => reply(state, question))
  state.extra_seats.put(seat, other)
  imagined = outcome(() => reply(state, question))
  proof_only(identical(real, imagined))
}
