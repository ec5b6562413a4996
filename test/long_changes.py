#!/usr/bin/env python3
# Sends writes in the middle of a match and of a clearing that each take over 10 seconds, which is as
# long as the store lets a change keep another waiting. It's run as round.py is.
#
#     long_changes.py [CHILDREN]
#
# To take that long at any size and on any machine, the server is paused once they have all arrived.
import random
import shutil
import signal
import sys
import time
from concurrent.futures import ThreadPoolExecutor

from client import call, cpu_seconds, every_item, pass_deadline, send, start, stop
from district import add_child, add_school

SCHOOLS = 60


# Returns the children. There are seats for nine in ten of them.
def enroll(child_count):
    capacity = child_count * 9 // 10 // SCHOOLS
    ids = [add_school(number, capacity, {"east": number, "north": 0}, ["distance"]).id for number in range(SCHOOLS)]

    def add_applicant(number):
        rng = random.Random(number)
        return add_child(number, {"east": rng.randrange(10_000), "north": rng.randrange(10_000)}, ids, rng)

    with ThreadPoolExecutor(16) as pool:
        return list(pool.map(add_applicant, range(child_count)))


def withdraw(child):
    return send("POST", f"{child.path}/withdrawal", token=child.token)


def rank_too_late(child):
    status, answer = send("PUT", f"{child.path}/ranking", {"schools": []}, child.token)
    assert status == 503 or (status, answer["error"]) == (409, "closed"), (status, answer)


# Returns the answer to the officer's request, and what `write` returned.
def interrupt(server, path, status, write):
    # While the server has nothing else to do, the CPU time that it uses shows that it has begun.
    idle = None
    while idle != (idle := cpu_seconds(server)):
        time.sleep(0.5)
    with ThreadPoolExecutor(2) as pool:
        change = pool.submit(call, "POST", path, status=status)
        while cpu_seconds(server) < idle + 0.03 and not change.done():
            time.sleep(0.002)
        written = pool.submit(write)
        time.sleep(0.03)
        server.send_signal(signal.SIGSTOP)
        time.sleep(11)
        server.send_signal(signal.SIGCONT)
        return change.result(), written.result()


def moves_of(clearing):
    return list(every_item(f"/clearings/{clearing['id']}/moves"))


def start_from_copy():
    shutil.rmtree("data")
    shutil.copytree("copy", "data")
    return start()


def main(child_count=6_000):
    server = start()
    try:
        children = enroll(child_count)
        pass_deadline()
        summary, _ = interrupt(server, "/match", 200, lambda: rank_too_late(children[1]))
        assert summary["applicants"] == child_count

        with ThreadPoolExecutor(16) as pool:
            assert set(pool.map(withdraw, children[::8])) == {(204, None)}
        stop(server)
        shutil.copytree("data", "copy")
        server = start()
        placed = next(child for child in children if call("GET", child.path)["place"])
        alone = moves_of(call("POST", "/clearings", status=201))
        assert len(alone) >= child_count // 20

        stop(server)
        server = start_from_copy()
        clearing, _ = interrupt(server, "/clearings", 201, lambda: rank_too_late(placed))
        assert moves_of(clearing) == alone

        stop(server)
        server = start_from_copy()
        clearing, (status, _) = interrupt(server, "/clearings", 201, lambda: withdraw(placed))
        assert moves_of(clearing) == alone
        assert status == (503 if call("GET", placed.path)["place"] else 204)
        stop(server)
    finally:
        server.kill()


main(*map(int, sys.argv[1:]))
