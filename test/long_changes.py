#!/usr/bin/env python3
# Sends writes in the middle of a match and of a clearing that each take over 10 seconds, which is as
# long as the store lets a change keep another waiting. It's run as round.py is.
#
#     long_changes.py [CHILDREN]
#
# To take that long at any size and on any machine, the server is paused once they have all arrived.
import random
import shutil
import signal
import sys
import time
from concurrent.futures import ThreadPoolExecutor

from client import call, cpu_seconds, every_item, pass_deadline, send, start, stop

CHILDREN = int(sys.argv[1]) if len(sys.argv) > 1 else 6_000


def add_school(number):
    school = call("POST", "/schools", {"name": f"School {number}"}, status=201)
    policy = {"capacity": CHILDREN * 9 // 10 // 60, "site": {"east": number, "north": 0}, "priorities": ["distance"]}
    call("PUT", f"/schools/{school['id']}/policy", policy, school["token"])
    return school["id"]


# Returns the child's path and their family's token.
def add_child(number):
    rng = random.Random(number)
    home = {"east": rng.randrange(10_000), "north": rng.randrange(10_000)}
    family = call("POST", "/families", {"name": f"Family {number}", "home": home}, status=201)
    child = call("POST", f"/families/{family['id']}/children", {"name": f"Child {number}"}, status=201)
    ranking = [schools[0]] + rng.sample(schools[1:], 29)
    call("PUT", f"/children/{child['id']}/ranking", {"schools": ranking}, family["token"], 204)
    return f"/children/{child['id']}", family["token"]


def withdraw(child):
    return send("POST", f"{child[0]}/withdrawal", token=child[1])


def rank_too_late(child):
    status, answer = send("PUT", f"{child[0]}/ranking", {"schools": []}, child[1])
    assert status == 503 or (status, answer["error"]) == (409, "closed"), (status, answer)


# Returns the answer to the officer's request, and what `write` returned.
def interrupt(path, status, write):
    # While the server has nothing else to do, the CPU time that it uses shows that it has begun.
    idle = None
    while idle != (idle := cpu_seconds(server)):
        time.sleep(0.5)
    with ThreadPoolExecutor(2) as pool:
        change = pool.submit(call, "POST", path, status=status)
        while cpu_seconds(server) < idle + 0.03 and not change.done():
            time.sleep(0.002)
        written = pool.submit(write)
        time.sleep(0.03)
        server.send_signal(signal.SIGSTOP)
        time.sleep(11)
        server.send_signal(signal.SIGCONT)
        return change.result(), written.result()


def moves_of(clearing):
    return list(every_item(f"/clearings/{clearing['id']}/moves"))


def start_from_copy():
    shutil.rmtree("data")
    shutil.copytree("copy", "data")
    return start()


server = start()
try:
    schools = [add_school(number) for number in range(60)]
    with ThreadPoolExecutor(16) as pool:
        children = list(pool.map(add_child, range(CHILDREN)))
    pass_deadline()
    summary, _ = interrupt("/match", 200, lambda: rank_too_late(children[1]))
    assert summary["applicants"] == CHILDREN

    with ThreadPoolExecutor(16) as pool:
        assert set(pool.map(withdraw, children[::8])) == {(204, None)}
    stop(server)
    shutil.copytree("data", "copy")
    server = start()
    placed = next(child for child in children if call("GET", child[0])["place"])
    alone = moves_of(call("POST", "/clearings", status=201))
    assert len(alone) >= CHILDREN // 20

    stop(server)
    server = start_from_copy()
    clearing, _ = interrupt("/clearings", 201, lambda: rank_too_late(placed))
    assert moves_of(clearing) == alone

    stop(server)
    server = start_from_copy()
    clearing, (status, _) = interrupt("/clearings", 201, lambda: withdraw(placed))
    assert moves_of(clearing) == alone
    assert status == (503 if call("GET", placed[0])["place"] else 204)
    stop(server)
finally:
    server.kill()
