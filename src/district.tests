// Helpers for the scenes, which run the real server on a simulated network, disk and clock.
import json
import server/scenarios { Reply, TestClient, as_user, wait }
import ./main

fn token_of(name: Str) -> Text { "{name}-has-a-token-for-the-tests-only" }

pub fn with_server(scene: fn()) {
  officers = "OFFICER_TOKENS=olga:{token_of("olga")},omar:{token_of("omar")}"
  scenarios.run(main.main, settings: [officers], scene)
}

pub fn officer(name: Str = "olga") -> TestClient {
  as_user(name).with_header("authorization", "Bearer {token_of(name)}")
}

// A family or a school, with a client that's signed in as it.
pub data Holder { id: Text, client: TestClient }

// `issued` is the reply in which an officer got the token.
pub fn holder(name: Str, issued: Reply) -> Holder {
  Holder { id: issued.text_at("id"), client: as_user(name).with_login(issued) }
}

pub fn add_school(name: Str) -> Holder {
  holder(name, officer().post("/schools", json.object().put("name", name).finish()))
}

// A scene starts just after 09:00 on 1 March 2027, so this is nearly an hour away.
pub fn set_deadline() {
  expect officer().put("/round", `{"deadline":"2027-03-01T10:00:00Z"}`).status() == 200
}

pub fn pass_deadline() {
  set_deadline()
  wait(1h)
}

// The code of a refusal, after its status, as in "409 closed".
pub fn refusal(reply: Reply) -> Text { "{reply.status()} {reply.text_at("error")}" }

// Every school in these scenes stands at the grid's corner.
pub fn publish(school: Holder, capacity: Int, priorities: Str = `["sibling","distance"]`) -> Reply {
  site = `{"east":0,"north":0}`
  policy = "\{\"capacity\":{capacity},\"site\":{site},\"priorities\":{priorities}}"
  school.client.put("/schools/{school.id}/policy", policy)
}

pub fn school_with_seats(name: Str, capacity: Int) -> Holder {
  school = add_school(name)
  expect publish(school, capacity).status() == 200
  school
}

pub fn family_details(name: Str, distance: Int) -> Text {
  home = json.object().put("east", distance).put("north", 0)
  json.object().put("name", name).object("home", home).finish()
}

// A child, with a client that's signed in as their family.
pub data Pupil { id: Text, family_id: Text, family: TestClient }

// Enrolls a family with one child, who lives this many meters from every school.
pub fn enroll(name: Str, distance: Int) -> Pupil {
  family = holder(name, officer().post("/families", family_details("{name}'s family", distance)))
  added = officer().post("/families/{family.id}/children", json.object().put("name", name).finish())
  Pupil { id: added.text_at("id"), family_id: family.id, family: family.client }
}

pub fn Pupil.rank(self, schools: [Holder]) -> Reply {
  ids = schools.map(school => copy school.id)
  @family.put("/children/{@id}/ranking", json.object().put("schools", ids).finish())
}

pub fn Pupil.application(self) -> Reply { @family.get("/children/{@id}") }

pub fn applicant(name: Str, distance: Int, schools: [Holder]) -> Pupil {
  pupil = enroll(name, distance)
  expect pupil.rank(schools).status() == 204
  pupil
}

pub fn Pupil.claim_priority(self, school: Holder, ground: Str) -> Reply {
  body = json.object().put("school", school.id).put("ground", ground).put("evidence", "A letter.")
  @family.post("/children/{@id}/claims", body.finish())
}

pub fn decision(status: Str) -> Text {
  json.object().put("status", status).put("reason", "As the papers show.").finish()
}

// `made` is the reply to the family's claim.
pub fn decide_claim(made: Reply, status: Str) -> Reply {
  officer().post("/claims/{made.text_at("id")}/decision", decision(status))
}

pub fn post_match() -> Reply { officer().post("/match", "") }

pub fn run_match() {
  pass_deadline()
  expect post_match().status() == 200
}

pub fn Pupil.is_at(self, school: Holder) -> Bool {
  not @is_unplaced() and @application().text_at("place.school") == school.id
}

pub fn Pupil.has_place(self, school: Holder, means: Str) -> Bool {
  @is_at(school) and @application().text_at("place.means") == means
}

pub fn Pupil.is_unplaced(self) -> Bool { @application().json_at("place") == "null" }

pub fn add_extra_seat(school: Holder) -> Reply {
  officer().post("/schools/{school.id}/extra-seats", `{"reason":"The hall can be a classroom."}`)
}

pub fn seats_of(school: Holder) -> Text { school.client.get("/schools/{school.id}/seats").body }

pub fn Pupil.appeal(self, school: Holder) -> Reply {
  body = json.object().put("school", school.id).put("grounds", "We have moved house.")
  @family.post("/children/{@id}/appeals", body.finish())
}

pub fn Pupil.appeal_to_stop_waiting(self, school: Holder) -> Reply {
  body = json.object().put("school", school.id).put("grounds", "We have moved house.")
  @family.post("/children/{@id}/appeals", body.put("leave_waiting_lists", true).finish())
}

// `made` is the reply to the family's appeal.
pub fn decide_appeal(made: Reply, status: Str) -> Reply {
  officer().post("/appeals/{made.text_at("id")}/decision", decision(status))
}

// `made` is the reply to an appeal, which may be another child's.
pub fn Pupil.withdraw_appeal(self, made: Reply) -> Reply {
  @family.delete("/children/{@id}/appeals/{made.text_at("id")}")
}

pub fn Pupil.appeal_statuses(self) -> List<Text> {
  appeals = @family.get("/children/{@id}/appeals")
  List.filled_by(appeals.int_at("items.size"), at => appeals.text_at("items.{at}.status"))
}

pub fn admit_from_waiting_list(school: Holder) -> Reply {
  officer().post("/schools/{school.id}/admissions", "")
}

pub fn post_clearing() -> Reply { officer().post("/clearings", "") }

pub fn Pupil.withdraw(self) -> Reply { @family.post("/children/{@id}/withdrawal", "") }

pub fn Pupil.undo_withdrawal(self) -> Reply { @family.delete("/children/{@id}/withdrawal") }

pub fn Pupil.choose_late(self, schools: [Holder]) -> Reply {
  @family.post("/children/{@id}/late-choices", "\{\"schools\":{ids_of(schools)}}")
}

// The schools' ids, as JSON.
pub fn ids_of(schools: [Holder]) -> Text { json.encode(schools.map(school => copy school.id)) }

pub fn Pupil.waits_for(self, schools: [Holder]) -> Bool {
  @application().json_at("waiting_for") == ids_of(schools)
}

pub fn Pupil.position_at(self, school: Holder) -> Int {
  @family.get("/children/{@id}/waiting-lists/{school.id}").int_at("position")
}

// Checks the officer's list, and the position that each family is told.
pub fn expect_waiting_list(school: Holder, pupils: [Pupil]) {
  expect officer().get("/schools/{school.id}/waiting-list").json_at("first")
    == json.encode(pupils.map(pupil => copy pupil.id))
  for at, pupil in pupils { expect pupil.position_at(school) == at + 1 }
}

// One field of every item in a list. It reads pages of one item, so as to try every cursor.
pub fn listed(client: TestClient, path: Str, field: Str) -> List<Text> {
  var page = client.get("{path}?limit=1"), values = List<Text>()
  if page.int_at("items.size") == 0 and page.json_at("next") == "null" { return [] }
  loop {
    values.push(page.text_at("items.0.{field}"))
    if page.json_at("next") == "null" { return values }
    page = client.get("{path}?limit=1&from={page.text_at("next")}")
  }
}

pub fn roster_of(school: Holder) -> List<Text> {
  listed(school.client, "/schools/{school.id}/roster", "name")
}

pub fn unplaced_names() -> List<Text> { listed(officer(), "/unplaced", "name") }

// The district that most scenes use. Each school has one seat. Ann, Ben and Cal live 100, 200 and
// 300 m away, and all rank Oak first.
pub data District { oak: Holder, elm: Holder, ash: Holder, ann: Pupil, ben: Pupil, cal: Pupil }

// Who has Elm as a second choice.
pub type AlsoRankElm = nobody | ben | ben_and_cal

pub fn open_district(
  also_rank_elm: AlsoRankElm = :nobody,
  priorities: Str = `["distance"]`,
) -> District {
  (oak, elm, ash) = (add_school("Oak"), add_school("Elm"), add_school("Ash"))
  for school in [oak, elm, ash] { expect publish(school, 1, priorities).status() == 200 }
  ann = applicant("Ann", 100, [oak])
  ben = applicant("Ben", 200, if also_rank_elm is :nobody { [oak] } else { [oak, elm] })
  cal = applicant("Cal", 300, if also_rank_elm is :ben_and_cal { [oak, elm] } else { [oak] })
  District { oak, elm, ash, ann, ben, cal }
}

// The match gives Ann Oak, and Ben Elm if he ranked it. Ben and then Cal wait for Oak.
pub fn matched_district(also_rank_elm: AlsoRankElm = :nobody) -> District {
  district = open_district(also_rank_elm)
  District { oak, elm, ann, ben, cal, .. } = district
  run_match()
  expect ann.is_at(oak) and ben.is_at(elm) == (also_rank_elm is not :nobody)
  expect_waiting_list(oak, [ben, cal])
  district
}

// The same district with one more school and two more children, for late choices and clearings.
pub data LargerDistrict {
  oak: Holder,
  elm: Holder,
  ash: Holder,
  yew: Holder,
  ann: Pupil,
  ben: Pupil,
  cal: Pupil,
  dee: Pupil,
  eve: Pupil,
}

// Siblings come first here. Ben and Cal also rank Elm, and Dee ranks only Elm. The match gives Ann
// Oak and Ben Elm, and Eve is enrolled after it.
pub fn matched_larger_district(dee_has_sibling_at_oak: Bool = false) -> LargerDistrict {
  District { oak, elm, ash, ann, ben, cal } = open_district(:ben_and_cal, `["sibling","distance"]`)
  (yew, dee) = (school_with_seats("Yew", 1), applicant("Dee", 400, [elm]))
  if dee_has_sibling_at_oak {
    expect decide_claim(dee.claim_priority(oak, "sibling"), "verified").status() == 200
  }

  run_match()
  expect ann.is_at(oak) and ben.is_at(elm)
  LargerDistrict { oak, elm, ash, yew, ann, ben, cal, dee, eve: enroll("Eve", 50) }
}
