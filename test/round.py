#!/usr/bin/env python3
# Runs a whole round on the built server, and checks its results from the outside, as an auditor
# could. It needs PROGRAM and a free PORT, and an empty folder to run in.
#
#     round.py [CHILDREN [SCHOOLS]]
#
# Every child ranks 30 schools, and all rank the same one first, so its waiting list is the longest
# that there can be.
import hashlib
import random
import sys
import time
from collections import Counter
from concurrent.futures import ThreadPoolExecutor

from client import OFFICER, call, cpu_seconds, every_item, pass_deadline, start, stop, timed

CHILDREN = int(sys.argv[1]) if len(sys.argv) > 1 else 2_000
SCHOOLS = int(sys.argv[2]) if len(sys.argv) > 2 else 40
MAX_CHILDREN = 200_000
CAPACITY = CHILDREN * 9 // 10 // SCHOOLS


def point(rng):
    return {"east": rng.randrange(100) * 100, "north": rng.randrange(100) * 100}


def add_school(number):
    school = call("POST", "/schools", {"name": f"School {number}"}, status=201)
    school["site"] = point(random.Random(-1 - number))
    policy = {"capacity": CAPACITY, "site": school["site"], "priorities": ["sibling", "distance"]}
    call("PUT", f"/schools/{school['id']}/policy", policy, school["token"])
    return school


def add_child(number):
    rng = random.Random(number)
    home = point(rng)
    family = call("POST", "/families", {"name": f"Family {number}", "home": home}, status=201)
    child = call("POST", f"/families/{family['id']}/children", {"name": f"Child {number}"}, status=201)
    ranking = [ids[0]] + rng.sample(ids[1:], 29)
    call("PUT", f"/children/{child['id']}/ranking", {"schools": ranking}, family["token"], 204)
    sibling_at = rng.choice(ranking) if number % 10 == 0 else None
    if sibling_at:
        body = {"school": sibling_at, "ground": "sibling", "evidence": "A sister is in year 3."}
        made = call("POST", f"/children/{child['id']}/claims", body, family["token"], 201)
        call("POST", f"/claims/{made['id']}/decision", {"status": "verified", "reason": "On the roll."})
    return child["id"], {"home": home, "ranking": ranking, "sibling_at": sibling_at, "family": family}


def priority(child, school):
    home, site = children[child]["home"], schools[school]["site"]
    distance = (home["east"] - site["east"]) ** 2 + (home["north"] - site["north"]) ** 2
    return children[child]["sibling_at"] != school, distance, tickets[child]


def check_fairness():
    rosters = {
        school: [entry["id"] for entry in every_item(f"/schools/{school}/roster", schools[school]["token"])]
        for school in schools
    }
    places = {row["id"]: row["matched_school"] for row in every_item("/children")}
    assert {child: school for school in rosters for child in rosters[school]} == {
        child: school for child, school in places.items() if school
    }
    assert all(len(roster) <= CAPACITY for roster in rosters.values())
    lowest = {school: max(priority(child, school) for child in rosters[school]) for school in schools}
    for child, application in children.items():
        for school in application["ranking"]:
            if school == places[child]:
                break
            assert len(rosters[school]) == CAPACITY and lowest[school] < priority(child, school)
        else:
            assert places[child] is None
    return set(rosters[ids[0]])


# A family may be on 30 lists and ask about them all at once. It gets every answer, but it doesn't
# get every core. A short list is asked about more often, so that there's enough work to measure.
def check_one_family_takes_one_core(path, token, position):
    requests = max(30, 1_200_000 // CHILDREN)
    began, cpu_before = time.monotonic(), cpu_seconds(server)
    with ThreadPoolExecutor(30) as pool:
        replies = list(pool.map(lambda _: call("GET", path, token=token), range(requests)))
    cores = (cpu_seconds(server) - cpu_before) / (time.monotonic() - began)
    print(f"cores that one family kept busy: {cores:.1f}", flush=True)
    assert replies == [position] * requests
    assert cores < 1.5


# A position costs a third of what it does to put its list in order, or less. The two take turns, and
# each one's best time counts, so that neither the machine's speed nor its other work decides.
def check_position_is_quick(path, token, school):
    def seconds(path, token):
        began = time.monotonic()
        call("GET", path, token=token)
        return time.monotonic() - began

    tries = [(seconds(path, token), seconds(f"/schools/{school}/waiting-list", OFFICER)) for _ in range(7)]
    position, whole_list = map(min, zip(*tries))
    print(f"best position: {position:.2f} s, best waiting list: {whole_list:.2f} s", flush=True)
    assert 3 * position <= whole_list


def check_waiting_list_and_appeal(admitted):
    school = ids[0]
    waiting = sorted(children.keys() - admitted, key=lambda child: priority(child, school))
    listed = timed("waiting list", lambda: call("GET", f"/schools/{school}/waiting-list?limit=1000"))
    assert listed == {"waiting": len(waiting), "first": waiting[:1000]}

    last, leaver = waiting[-1], min(admitted)
    token = children[last]["family"]["token"]
    path = f"/children/{last}/waiting-lists/{school}"
    position = timed("position", lambda: call("GET", path, token=token))
    assert position == {"position": len(waiting)}
    if CHILDREN == MAX_CHILDREN:
        check_position_is_quick(path, token, school)
    check_one_family_takes_one_core(path, token, position)
    withdrawal, leavers_token = f"/children/{leaver}/withdrawal", children[leaver]["family"]["token"]
    call("POST", withdrawal, token=leavers_token, status=204)
    assert timed("admission", lambda: call("POST", f"/schools/{school}/admissions")) == {"child": waiting[0]}
    assert call("DELETE", withdrawal, token=leavers_token, status=409)["error"] == "no_seat"

    made = call("POST", f"/children/{last}/appeals", {"school": school, "grounds": "g" * 8000}, token, 201)
    decision = {"status": "upheld", "reason": "r" * 8000}
    call("POST", f"/appeals/{made['id']}/decision", decision, status=409)
    call("POST", f"/schools/{school}/extra-seats", {"reason": "For this appeal."}, status=201)
    call("POST", f"/appeals/{made['id']}/decision", decision)
    assert call("GET", f"/schools/{school}/seats") == {"capacity": CAPACITY, "extra": 1, "placed": CAPACITY + 1}
    return leaver


# A child who got no place waits for all 30 of their schools, until they win an appeal that says not to.
def check_leaving_every_list():
    child = next(row["id"] for row in every_item("/children") if len(row["waiting_for"]) == 30)
    token, school = children[child]["family"]["token"], children[child]["ranking"][-1]
    body = {"school": school, "grounds": "g" * 8000, "leave_waiting_lists": True}
    made = call("POST", f"/children/{child}/appeals", body, token, 201)
    call("POST", f"/schools/{school}/extra-seats", {"reason": "For this appeal."}, status=201)
    decision = {"status": "upheld", "reason": "r" * 8000}
    timed("appeal", lambda: call("POST", f"/appeals/{made['id']}/decision", decision))
    assert call("GET", f"/children/{child}", token=token)["waiting_for"] == []


# Where single admissions would leave each child. It edits `places` and `waits`.
def admit_until_done(places, waits):
    lists = {school: [] for school in schools}
    for child, wanted in waits.items():
        for school in wanted:
            lists[school].append(child)
    for school, waiting in lists.items():
        waiting.sort(key=lambda child: (school not in children[child]["ranking"], priority(child, school)))
        waiting.reverse()
    placed = Counter(places.values())
    while ready := [school for school in schools if placed[school] < CAPACITY and lists[school]]:
        for school in ready:
            child = lists[school].pop()
            if school in waits[child]:
                placed[places[child]] -= 1
                placed[school] += 1
                places[child], waits[child] = school, waits[child][: waits[child].index(school)]


def places_and_waits():
    rows = list(every_item("/children"))
    return (
        {row["id"]: row["place"] and row["place"]["school"] for row in rows},
        {row["id"]: row["waiting_for"] for row in rows},
    )


# An eighth of the children are withdrawn. Half of those then choose all the schools that they can, as
# do half of the children whom the match left out.
def check_clearing(withdrawn_earlier):
    places, _ = places_and_waits()
    leavers = list(children)[::8]
    choosers = set(leavers[::2] + [child for child in children if not places[child]][::2])
    choosers -= {row["child"] for row in call("GET", "/appeals?status=upheld")["items"]}

    def post(child, action, body=None):
        call("POST", f"/children/{child}/{action}", body, children[child]["family"]["token"], 204)

    def choose_late(child):
        others = [school for school in ids if school not in children[child]["ranking"]]
        post(child, "late-choices", {"schools": random.Random(child).sample(others, min(30, len(others)))})

    with ThreadPoolExecutor(16) as pool:
        list(pool.map(lambda child: post(child, "withdrawal"), leavers))
        list(pool.map(choose_late, choosers))
    before, waits = places_and_waits()
    places = dict(before)
    admit_until_done(places, waits)
    moves = [{"child": child, "from": was, "to": places[child]} for child, was in before.items() if was != places[child]]

    began = time.monotonic()
    clearing = timed(f"clearing of {len(moves)}", lambda: call("POST", "/clearings", status=201))
    assert time.monotonic() - began < 60 and clearing["moved"] == len(moves) >= CHILDREN // 10
    assert list(every_item(f"/clearings/{clearing['id']}/moves")) == moves
    assert places_and_waits() == (places, waits)

    gone, placed = {withdrawn_earlier, *leavers} - choosers, Counter(places.values())
    unplaced = timed("unplaced", lambda: [row["id"] for row in every_item("/unplaced")])
    assert unplaced == [child for child in places if not places[child] and child not in gone]
    vacancies = timed("vacancies", lambda: [(row["id"], row["vacancies"]) for row in every_item("/vacancies")])
    assert vacancies == [(school, CAPACITY - placed[school]) for school in ids if placed[school] < CAPACITY]
    assert timed("second clearing", lambda: call("POST", "/clearings", status=201))["moved"] == 0


# Before it's undone, the family makes all the late choices and appeals that it can.
def check_undoing_a_withdrawal():
    appealed = {appeal["child"] for appeal in call("GET", "/appeals?status=upheld")["items"]}
    placed = (row for row in every_item("/children") if row["place"])
    row = next(row for row in placed if not row["late_choices"] and row["id"] not in appealed)
    path, token = f"/children/{row['id']}", children[row["id"]]["family"]["token"]
    school, ranking = row["place"]["school"], row["ranking"]
    roster = list(every_item(f"/schools/{school}/roster"))
    timed("withdrawal", lambda: call("POST", f"{path}/withdrawal", token=token, status=204))

    late = [other for other in ids if other not in ranking][:30]
    call("POST", f"{path}/late-choices", {"schools": late}, token, 204)
    for wanted in ranking + late:
        call("POST", f"{path}/appeals", {"school": wanted, "grounds": "g" * 8000}, token, 201)

    timed("undoing", lambda: call("DELETE", f"{path}/withdrawal", token=token, status=204))
    assert call("GET", path) == {**row, "late_choices": late, "waiting_for": []}
    assert list(every_item(f"/schools/{school}/roster")) == roster
    still_open = [appeal["school"] for appeal in every_item(f"{path}/appeals") if appeal["status"] == "open"]
    assert still_open == ranking[: ranking.index(school)]


# A family that's enrolled now has no children, since the largest round has room for no more.
def check_correcting_homes():
    details = {"name": "Corrected", "home": {"east": 1, "north": 1}}
    applicant = next(iter(children.values()))["family"]["id"]
    assert call("PUT", f"/families/{applicant}", details, status=409)["error"] == "already_matched"
    late = call("POST", "/families", {**details, "home": {"east": 2, "north": 2}}, status=201)["id"]
    assert timed("correction", lambda: call("PUT", f"/families/{late}", details))["home"] == details["home"]


server = start()
try:
    schools = {school["id"]: school for school in map(add_school, range(SCHOOLS))}
    ids = list(schools)
    with ThreadPoolExecutor(16) as pool:
        children = timed("enrolling", lambda: dict(pool.map(add_child, range(CHILDREN))))
    if CHILDREN == MAX_CHILDREN:
        family = next(iter(children.values()))["family"]["id"]
        for name in ["One too many", "Child 0"]:
            assert call("POST", f"/families/{family}/children", {"name": name}, status=409)["error"] == "too_many"

    pass_deadline()
    assert timed("match", lambda: call("POST", "/match"))["applicants"] == CHILDREN

    # The results are really on the disk.
    server.kill()
    server.wait()
    server = timed("restart", start)
    seed = call("GET", "/round")["lottery_seed"]
    tickets = {child: hashlib.sha256(f"{seed}:{child}".encode()).hexdigest() for child in children}
    leaver = check_waiting_list_and_appeal(check_fairness())
    check_leaving_every_list()
    check_clearing(leaver)
    check_undoing_a_withdrawal()
    check_correcting_homes()
    assert [(row["by"], row["reopened"]) for row in every_item("/round/deadlines")] == [("olga", False)]

    stop(server)
finally:
    server.kill()
