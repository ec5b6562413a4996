#!/usr/bin/env python3
# Runs a whole round on the built server, and checks its results from the outside, as an auditor
# could. It needs PROGRAM and a free PORT, and an empty folder to run in.
#
#     round.py [CHILDREN [SCHOOLS]]
#
# Enrolling is too slow to repeat, so the checks share one round, in the order that `main` gives. Each
# says what it needs of those before it, and what it leaves changed.
import hashlib
import random
import sys
import time
from collections import Counter
from concurrent.futures import ThreadPoolExecutor
from dataclasses import dataclass, field

from client import OFFICER, call, cpu_seconds, every_item, pass_deadline, start, stop, timed
from district import add_child, add_school

MAX_CHILDREN = 200_000


# What the auditor knows. `capacity` is every school's, and the rest are by the school's or the child's id.
@dataclass
class District:
    capacity: int
    schools: dict
    children: dict
    sibling_at: dict
    tickets: dict = field(default_factory=dict)

    # The school that every child ranks first.
    @property
    def favorite(self):
        return next(iter(self.schools))

    @property
    def is_largest(self):
        return len(self.children) == MAX_CHILDREN

    def draw_tickets(self, seed):
        self.tickets = {child: hashlib.sha256(f"{seed}:{child}".encode()).hexdigest() for child in self.children}

    # The lower comes first. It needs the tickets.
    def priority(self, child, school):
        home, site = self.children[child].home, self.schools[school].site
        distance = (home["east"] - site["east"]) ** 2 + (home["north"] - site["north"]) ** 2
        return self.sibling_at[child] != school, distance, self.tickets[child]


def point(rng):
    return {"east": rng.randrange(100) * 100, "north": rng.randrange(100) * 100}


# Returns the child, and the school where they have a sibling, which every tenth child does.
def add_applicant(number, school_ids):
    rng = random.Random(number)
    child = add_child(number, point(rng), school_ids, rng)
    sibling_at = rng.choice(child.ranking) if number % 10 == 0 else None
    if sibling_at:
        body = {"school": sibling_at, "ground": "sibling", "evidence": "A sister is in year 3."}
        made = call("POST", f"{child.path}/claims", body, child.token, 201)
        call("POST", f"/claims/{made['id']}/decision", {"status": "verified", "reason": "On the roll."})
    return child, sibling_at


# There are seats for nine children in ten.
def enroll(child_count, school_count):
    capacity = child_count * 9 // 10 // school_count
    sites = [point(random.Random(-1 - number)) for number in range(school_count)]
    schools = [add_school(number, capacity, site, ["sibling", "distance"]) for number, site in enumerate(sites)]
    ids = [school.id for school in schools]
    with ThreadPoolExecutor(16) as pool:
        applicants = list(pool.map(lambda number: add_applicant(number, ids), range(child_count)))
    return District(
        capacity,
        schools={school.id: school for school in schools},
        children={child.id: child for child, _ in applicants},
        sibling_at={child.id: school for child, school in applicants},
    )


# Needs the largest district.
def check_no_more_children(district):
    family = next(iter(district.children.values())).family
    for name in ["One too many", "Child 0"]:
        assert call("POST", f"/families/{family}/children", {"name": name}, status=409)["error"] == "too_many"


# Needs the places as the match left them. Returns the children at each school.
def check_fairness(district):
    capacity, schools, priority = district.capacity, district.schools, district.priority
    rosters = {
        school: [entry["id"] for entry in every_item(f"/schools/{school}/roster", schools[school].token)]
        for school in schools
    }
    places = {row["id"]: row["matched_school"] for row in every_item("/children")}
    assert {child: school for school in rosters for child in rosters[school]} == {
        child: school for child, school in places.items() if school
    }
    assert all(len(roster) <= capacity for roster in rosters.values())
    lowest = {school: max(priority(child, school) for child in rosters[school]) for school in schools}
    for child in district.children.values():
        for school in child.ranking:
            if school == places[child.id]:
                break
            assert len(rosters[school]) == capacity and lowest[school] < priority(child.id, school)
        else:
            assert places[child.id] is None
    return rosters


# A family may be on 30 lists and ask about them all at once. It gets every answer, but it doesn't
# get every core. A short list is asked about more often, so that there's enough work to measure.
def check_one_family_takes_one_core(district, server, path, token, position):
    requests = max(30, 1_200_000 // len(district.children))
    began, cpu_before = time.monotonic(), cpu_seconds(server)
    with ThreadPoolExecutor(30) as pool:
        replies = list(pool.map(lambda _: call("GET", path, token=token), range(requests)))
    cores = (cpu_seconds(server) - cpu_before) / (time.monotonic() - began)
    print(f"cores that one family kept busy: {cores:.1f}", flush=True)
    assert replies == [position] * requests
    assert cores < 1.5


# A position costs a third of what it does to put its list in order, or less. The two take turns, and
# each one's best time counts, so that neither the machine's speed nor its other work decides.
def check_position_is_quick(path, token, school):
    def seconds(path, token):
        began = time.monotonic()
        call("GET", path, token=token)
        return time.monotonic() - began

    tries = [(seconds(path, token), seconds(f"/schools/{school}/waiting-list", OFFICER)) for _ in range(7)]
    position, whole_list = map(min, zip(*tries))
    print(f"best position: {position:.2f} s, best waiting list: {whole_list:.2f} s", flush=True)
    assert 3 * position <= whole_list


# Needs the favorite school's list as the match left it, with all but `admitted` on it. Returns the list.
def check_waiting_list(district, server, admitted):
    school = district.favorite
    waiting = sorted(district.children.keys() - admitted, key=lambda child: district.priority(child, school))
    listed = timed("waiting list", lambda: call("GET", f"/schools/{school}/waiting-list?limit=1000"))
    assert listed == {"waiting": len(waiting), "first": waiting[:1000]}

    last = district.children[waiting[-1]]
    path = f"{last.path}/waiting-lists/{school}"
    position = timed("position", lambda: call("GET", path, token=last.token))
    assert position == {"position": len(waiting)}
    if district.is_largest:
        check_position_is_quick(path, last.token, school)
    check_one_family_takes_one_core(district, server, path, last.token, position)
    return waiting


# Needs the favorite school to be full, with no extra seat. Leaves `leaver` withdrawn, and `first` in
# their place there.
def check_admission(district, leaver, first):
    call("POST", f"{leaver.path}/withdrawal", token=leaver.token, status=204)
    admitted = timed("admission", lambda: call("POST", f"/schools/{district.favorite}/admissions"))
    assert admitted == {"child": first.id}
    assert call("DELETE", f"{leaver.path}/withdrawal", token=leaver.token, status=409)["error"] == "no_seat"


# Needs the favorite school to be full, with no extra seat. Leaves it with one, which this child has won.
def check_appeal(district, child):
    school, capacity = district.favorite, district.capacity
    made = call("POST", f"{child.path}/appeals", {"school": school, "grounds": "g" * 8000}, child.token, 201)
    decision = {"status": "upheld", "reason": "r" * 8000}
    call("POST", f"/appeals/{made['id']}/decision", decision, status=409)
    call("POST", f"/schools/{school}/extra-seats", {"reason": "For this appeal."}, status=201)
    call("POST", f"/appeals/{made['id']}/decision", decision)
    assert call("GET", f"/schools/{school}/seats") == {"capacity": capacity, "extra": 1, "placed": capacity + 1}


# A child who got no place waits for all 30 of their schools, until they win an appeal that says not to.
# Needs such a child, and leaves them in an extra seat.
def check_leaving_every_list(district):
    child = district.children[next(row["id"] for row in every_item("/children") if len(row["waiting_for"]) == 30)]
    school = child.ranking[-1]
    body = {"school": school, "grounds": "g" * 8000, "leave_waiting_lists": True}
    made = call("POST", f"{child.path}/appeals", body, child.token, 201)
    call("POST", f"/schools/{school}/extra-seats", {"reason": "For this appeal."}, status=201)
    decision = {"status": "upheld", "reason": "r" * 8000}
    timed("appeal", lambda: call("POST", f"/appeals/{made['id']}/decision", decision))
    assert call("GET", child.path, token=child.token)["waiting_for"] == []


# Where single admissions would leave each child. It edits `places` and `waits`.
def admit_until_done(district, places, waits):
    children, schools, priority = district.children, district.schools, district.priority
    lists = {school: [] for school in schools}
    for child, wanted in waits.items():
        for school in wanted:
            lists[school].append(child)
    for school, waiting in lists.items():
        waiting.sort(key=lambda child: (school not in children[child].ranking, priority(child, school)))
        waiting.reverse()
    placed = Counter(places.values())
    while ready := [school for school in schools if placed[school] < district.capacity and lists[school]]:
        for school in ready:
            child = lists[school].pop()
            if school in waits[child]:
                placed[places[child]] -= 1
                placed[school] += 1
                places[child], waits[child] = school, waits[child][: waits[child].index(school)]


def places_and_waits():
    rows = list(every_item("/children"))
    return (
        {row["id"]: row["place"] and row["place"]["school"] for row in rows},
        {row["id"]: row["waiting_for"] for row in rows},
    )


def appeal_winners():
    return {appeal["child"] for appeal in call("GET", "/appeals?status=upheld")["items"]}


# An eighth of the children are withdrawn. Half of those then choose all the schools that they can, as
# do half of the children whom the match left out, unless they've won an appeal.
#
# Needs nobody to have made late choices, and `withdrawn_earlier` to have everyone who is withdrawn.
# Leaves children moved all over the district.
def check_clearing(district, withdrawn_earlier):
    children, schools, capacity = district.children, district.schools, district.capacity
    places, _ = places_and_waits()
    leavers = list(children)[::8]
    choosers = set(leavers[::2] + [child for child in children if not places[child]][::2]) - appeal_winners()

    def post(child, action, body=None):
        call("POST", f"{children[child].path}/{action}", body, children[child].token, 204)

    def choose_late(child):
        others = [school for school in schools if school not in children[child].ranking]
        post(child, "late-choices", {"schools": random.Random(child).sample(others, min(30, len(others)))})

    with ThreadPoolExecutor(16) as pool:
        list(pool.map(lambda child: post(child, "withdrawal"), leavers))
        list(pool.map(choose_late, choosers))
    before, waits = places_and_waits()
    places = dict(before)
    admit_until_done(district, places, waits)
    moves = [{"child": child, "from": was, "to": places[child]} for child, was in before.items() if was != places[child]]

    began = time.monotonic()
    clearing = timed(f"clearing of {len(moves)}", lambda: call("POST", "/clearings", status=201))
    assert time.monotonic() - began < 60 and clearing["moved"] == len(moves) >= len(children) // 10
    assert list(every_item(f"/clearings/{clearing['id']}/moves")) == moves
    assert places_and_waits() == (places, waits)

    gone, placed = {*withdrawn_earlier, *leavers} - choosers, Counter(places.values())
    unplaced = timed("unplaced", lambda: [row["id"] for row in every_item("/unplaced")])
    assert unplaced == [child for child in places if not places[child] and child not in gone]
    vacancies = timed("vacancies", lambda: [(row["id"], row["vacancies"]) for row in every_item("/vacancies")])
    assert vacancies == [(school, capacity - placed[school]) for school in schools if placed[school] < capacity]
    assert timed("second clearing", lambda: call("POST", "/clearings", status=201))["moved"] == 0


# Before it's undone, the family makes all the late choices and appeals that it can. Needs a placed child
# who has made none of either, and leaves some of those appeals open.
def check_undoing_a_withdrawal(district):
    appealed = appeal_winners()
    placed = (row for row in every_item("/children") if row["place"])
    row = next(row for row in placed if not row["late_choices"] and row["id"] not in appealed)
    path, token = district.children[row["id"]].path, district.children[row["id"]].token
    school, ranking = row["place"]["school"], row["ranking"]
    roster = list(every_item(f"/schools/{school}/roster"))
    timed("withdrawal", lambda: call("POST", f"{path}/withdrawal", token=token, status=204))

    late = [other for other in district.schools if other not in ranking][:30]
    call("POST", f"{path}/late-choices", {"schools": late}, token, 204)
    for wanted in ranking + late:
        call("POST", f"{path}/appeals", {"school": wanted, "grounds": "g" * 8000}, token, 201)

    timed("undoing", lambda: call("DELETE", f"{path}/withdrawal", token=token, status=204))
    assert call("GET", path) == {**row, "late_choices": late, "waiting_for": []}
    assert list(every_item(f"/schools/{school}/roster")) == roster
    still_open = [appeal["school"] for appeal in every_item(f"{path}/appeals") if appeal["status"] == "open"]
    assert still_open == ranking[: ranking.index(school)]


# Needs only the match. The family that it enrolls has no children, since the largest round has room for
# no more.
def check_correcting_homes(district):
    details = {"name": "Corrected", "home": {"east": 1, "north": 1}}
    applicant = next(iter(district.children.values())).family
    assert call("PUT", f"/families/{applicant}", details, status=409)["error"] == "already_matched"
    late = call("POST", "/families", {**details, "home": {"east": 2, "north": 2}}, status=201)["id"]
    assert timed("correction", lambda: call("PUT", f"/families/{late}", details))["home"] == details["home"]


def main(child_count=2_000, school_count=40):
    server = start()
    try:
        district = timed("enrolling", lambda: enroll(child_count, school_count))
        if district.is_largest:
            check_no_more_children(district)

        pass_deadline()
        assert timed("match", lambda: call("POST", "/match"))["applicants"] == child_count

        # The results are really on the disk.
        server.kill()
        server.wait()
        server = timed("restart", start)
        district.draw_tickets(call("GET", "/round")["lottery_seed"])

        admitted = check_fairness(district)[district.favorite]
        waiting = check_waiting_list(district, server, admitted)
        leaver = district.children[min(admitted)]
        check_admission(district, leaver, first=district.children[waiting[0]])
        check_appeal(district, district.children[waiting[-1]])
        check_leaving_every_list(district)
        check_clearing(district, withdrawn_earlier=[leaver.id])
        check_undoing_a_withdrawal(district)
        check_correcting_homes(district)
        assert [(row["by"], row["reopened"]) for row in every_item("/round/deadlines")] == [("olga", False)]
        stop(server)
    finally:
        server.kill()


main(*map(int, sys.argv[1:]))
