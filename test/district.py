# How the scripts fill a district. Every child ranks 30 schools, and all rank the same one first, so
# its waiting list is the longest that there can be.
from dataclasses import dataclass

from client import call


@dataclass
class School:
    id: str
    token: str
    site: dict


# `token` is their family's.
@dataclass
class Child:
    id: str
    family: str
    token: str
    home: dict
    ranking: list

    @property
    def path(self):
        return f"/children/{self.id}"


def add_school(number, capacity, site, priorities):
    made = call("POST", "/schools", {"name": f"School {number}"}, status=201)
    policy = {"capacity": capacity, "site": site, "priorities": priorities}
    call("PUT", f"/schools/{made['id']}/policy", policy, made["token"])
    return School(made["id"], made["token"], site)


# Enrolls a family with one child, who ranks the first of these schools and then 29 that `rng` draws.
def add_child(number, home, school_ids, rng):
    family = call("POST", "/families", {"name": f"Family {number}", "home": home}, status=201)
    made = call("POST", f"/families/{family['id']}/children", {"name": f"Child {number}"}, status=201)
    ranking = [school_ids[0]] + rng.sample(school_ids[1:], 29)
    child = Child(made["id"], family["id"], family["token"], home, ranking)
    call("PUT", f"{child.path}/ranking", {"schools": ranking}, child.token, 204)
    return child
