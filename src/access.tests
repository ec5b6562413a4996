// These find each route by themselves. No one server can reach them all, so each test runs once
// before the deadline and once after the match.
import server/access_test { Customer }
import server/request_search
import server/scenarios { anonymous }
import ./district {
  add_extra_seat, admit_from_waiting_list, applicant, decide_appeal, decide_claim, Holder, holder,
  officer, Pupil, run_match, school_with_seats, set_deadline, with_server,
}

const officers_only: List<Text> = [
  "PUT /round",
  "POST /match",
  "POST /schools",
  "POST /accounts/:id/token",
  "GET POST /families",
  "PUT /families/:family",
  "POST /families/:family/children",
  "GET /children",
  "GET /unplaced",
  "/claims/*",
  "/clearings/*",
  "/appeals/*",
  "/schools/:school/extra-seats",
  "/schools/:school/waiting-list",
  "/schools/:school/admissions",
]

// A customer is a family, with a school of its own.
fn customer(pupil: Pupil, school: Holder) -> Customer {
  Customer {
    people: [pupil.family, school.client],
    staff: [officer()],
    staff_only: officers_only,
    refused: [(school.client, "/families/*"), (school.client, "/children/*")],
  }
}

fn before_the_deadline(name: Str) -> Customer {
  set_deadline()
  school = school_with_seats("{name} school", 1)
  pupil = applicant(name, 100, [school])
  _ = decide_claim(pupil.claim_priority(school, "sibling"), "verified")
  customer(pupil, school)
}

// Each customer's school has one seat, which goes to a rival. The customer's child waits for it,
// and for Oak, which has none.
fn with_matched_server(scene: fn()) {
  with_server(() => {
    oak = school_with_seats("Oak", 0)
    for name in access_test.names {
      school = school_with_seats("{name} school", 1)
      pupil = applicant(name, 200, [oak, school])
      _ = decide_claim(pupil.claim_priority(school, "sibling"), "rejected")
      _ = applicant("{name} rival", 100, [school])
    }

    run_match()
    scene()
  })
}

// The tokens from before the match aren't to hand, so an officer replaces them.
fn sign_in_again(name: Str, id: Str) -> Holder {
  holder(name, officer().post("/accounts/{id}/token", ""))
}

fn enrolled_child(at: Int) -> Pupil {
  children = officer().get("/children")
  family = sign_in_again(children.text_at("items.{at}.name"), children.text_at("items.{at}.family"))
  Pupil { id: children.text_at("items.{at}.id"), family_id: family.id, family: family.client }
}

fn after_the_match(name: Str) -> Customer {
  at = access_test.names.find(name) else panic("there are only two customers")
  (pupil, rival) = (enrolled_child(2 * at), enrolled_child(2 * at + 1))
  ranked = pupil.application()
  school = sign_in_again("{name} school", ranked.text_at("ranking.1"))
  oak = Holder { id: ranked.text_at("ranking.0"), client: anonymous() }

  _ = rival.withdraw()
  _ = rival.undo_withdrawal()
  _ = rival.withdraw()
  _ = rival.choose_late([oak])
  _ = admit_from_waiting_list(school)
  _ = add_extra_seat(school)
  _ = decide_appeal(rival.appeal(school), "upheld")

  _ = pupil.family.get("/children/{pupil.id}/waiting-lists/{oak.id}")
  _ = pupil.withdraw_appeal(pupil.appeal(oak))
  _ = pupil.appeal(oak)
  Customer { ..customer(pupil, school), people: [pupil.family, rival.family, school.client] }
}

// Every family may read, rank and name every school.
const schools_are_public: List<access_test.Exception> = [
  :shared("/schools"),
  :shared("/schools/:school"),
  :shared("/vacancies"),
  :shared_input("/children/*", "school"),

  // An exception can't name a list's items, so applications.tests checks whose child this is.
  :shared("PUT /children/:child/ranking"),
]

// Each run leaves out the routes that only work in the other.
const only_before_the_match: List<Text> = [
  "PUT /round",
  "POST /match",
  "PUT /schools/:school/policy",
  "PUT /children/:child/ranking",
  "POST /children/:child/claims",
  "POST /claims/:id/decision",
]

const only_after_the_match: List<Text> = [
  "/children/:child/appeals/*",
  "/children/:child/waiting-lists/:school",
  "POST /children/:child/late-choices",
  "/children/:child/withdrawal",
  "POST /appeals/:id/decision",
  "POST /schools/:school/extra-seats",
  "POST /schools/:school/admissions",
  "GET /schools/:school/roster",
  "GET /unplaced",
  "GET /vacancies",
  "/clearings/*",
]

fn leaving_out(routes: [Text]) -> List<access_test.Exception> {
  schools_are_public + routes.map(route => access_test.Exception.untested(route))
}

test "each route keeps families and schools apart before the deadline" with scenarios {
  set_time_limit(5m)
  access_test.run(with_server, before_the_deadline, leaving_out(only_after_the_match))
}

test "each route keeps families and schools apart after the match" with scenarios {
  set_time_limit(5m)
  access_test.run(with_matched_server, after_the_match, leaving_out(only_before_the_match))
}

test "no sequence of requests breaks a rule before the deadline" (seed: request_search.Seed)
    with scenarios {
  set_time_limit(5m)
  request_search.run(with_server, seed, before_the_deadline, except: only_after_the_match)
}

test "no sequence of requests breaks a rule after the match" (seed: request_search.Seed)
    with scenarios {
  set_time_limit(5m)
  request_search.run(with_matched_server, seed, after_the_match, except: only_before_the_match)
}
