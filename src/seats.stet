// A school's seats, and the extra ones that officers authorize for appeals.
import json { Json }
import server/http { Created, Reply, Request, Response }
import server/verbs { Verbs }
import ./access { FamilyOrOfficer, Officer, SchoolOrOfficer }
import ./paging { Page, Wanted }
import ./privacy
import ./refuse
import ./state { database, Ruling, State, Statement }
import ./steps
import ./turns

pub fn add_routes(edit router: http.Router<Text>) {
  router.read("GET /schools/:school/seats", show)
  router.read("GET /vacancies", list_vacancies)
  router.with(turns.may_wait, group => group.write("POST /schools/:school/extra-seats", authorize))

  // The record is only for officers, since a reason may say what a family preferred.
  router.read("GET /schools/:school/extra-seats", list_extra)
}

pub data Seats is Json { capacity: Int, extra: Int, placed: Int }

pub fn seats(state: State, school: Str) -> Seats {
  refuse.unless_school_exists(state, school)
  Seats {
    capacity: state.capacity_of(school),
    extra: state.extra_seats.count_under(school),
    placed: state.placed_at(school),
  }
}

fn show(_: SchoolOrOfficer, request: Request, school: Str) -> Response {
  privacy.ask(request, :seats(school))
}

data Vacancies is Json { id: Text, name: Text, vacancies: Int }

fn list_vacancies(_: FamilyOrOfficer, request: Request, wanted: Wanted) -> Page<Vacancies> {
  database.read(request, state => {
    refuse.unless_matched(state)
    paging.of(state.schools.all().page<Vacancies>(wanted.from, wanted.limit, (id, school) => {
      vacancies = state.vacancies_at(id)
      if vacancies == 0 { return none }
      Vacancies { id, name: school.name, vacancies }
    }))
  })
}

data NewSeat is Json { reason: Statement }

fn authorize(officer: Officer, request: Request, school: Str, new: NewSeat) -> Response {
  turns.write(request, officer.caller, (state, tx) => {
    ruling = Ruling { by: tx.user_id, at: tx.now, reason: new.reason }
    steps.authorize_extra_seat(edit state, edit tx, school, ruling)
    Created(ruling).respond()
  })
}

fn list_extra(_: Officer, request: Request, school: Str, wanted: Wanted) -> Page<Ruling> {
  database.read(request, state => {
    refuse.unless_school_exists(state, school)
    rows = state.extra_seats.all().under(school)
    paging.of(rows.page(wanted.from, wanted.limit, (_, ruling) => copy ruling))
  })
}
