#!/usr/bin/env python3
"""Fills the built server's memory, and then has runners opt out, dispute and revoke."""
import sys
from concurrent.futures import ThreadPoolExecutor

sys.dont_write_bytecode = True
from support.client import (
    call, claim, log_in, make_link, results, runner, send, shoot, tag, upload_path
)
from support.small_race import PICTURE, issue_codes, new_bibs, small_race, until_refused


def add_results(staff, count):
    return send("POST", "/results", results(dict.fromkeys(new_bibs(count), 0)), staff)


def open_searches(staff, count):
    """Staff own the galleries, since signing up is slow."""
    bibs = new_bibs(count)
    call("POST", "/results", results(dict.fromkeys(bibs, 0)), staff)

    def open_search(issued):
        call("POST", f"/galleries/{issued['bib']}/claim", {"code": issued["code"]}, staff)
        call("PUT", f"/galleries/{issued['bib']}/search", {"description": "red cap"}, staff)

    with ThreadPoolExecutor(8) as pool:
        list(pool.map(open_search, call("POST", "/claim-codes", {"bibs": bibs}, staff)["codes"]))


def answer_oldest(staff):
    search = call("GET", "/searches?limit=1", token=staff)["searches"][0]
    answer = {"search": search["id"], "tags": [], "note": "x" * 1_000}
    return send("POST", f"/searches/{search['bib']}/answer", answer, staff)


def play(race):
    staff, ann, bo, link, photo = race.staff, race.ann, race.bo, race.link, race.photo
    call("POST", "/results", results({"303": 3600}), staff)
    runner(staff, "cy", "303")
    call("PUT", "/galleries/101/search", {"description": "red cap"}, ann)
    claim(staff, staff, "901")
    claim(staff, staff, "902")
    call("PUT", "/galleries/901/search", {"description": "red cap"}, staff)
    for _ in range(5):
        open_searches(staff, 1_000)
    untagged = iter([shoot(staff, 0, PICTURE, []) for _ in range(500)])

    # Staff add all that they can, in each way. One batch may be refused while there's still room
    # for the next.
    for count in [1_000, 1_000, 100, 1]:
        until_refused(lambda: issue_codes(staff, count))
        until_refused(lambda: add_results(staff, count))
    tags = {"tags": [tag("*", 0)] * 100}
    until_refused(lambda: send("POST", f"/photos/{next(untagged)}/tags", tags, staff))
    pictures = race.server.count_pictures()
    pictures += until_refused(lambda: send("POST", upload_path(0), PICTURE, staff))
    assert race.server.count_pictures() == pictures, "a refused picture was kept"
    make_link(ann, "101", status=507)
    call("POST", "/join", {"name": "di", "password": "di password"}, status=507)

    # Nobody can add to the searches, not even staff who have galleries of their own.
    for bib, token in [("202", bo), ("101", ann), ("901", staff), ("902", staff)]:
        call("PUT", f"/galleries/{bib}/search", {"description": "a blue cap"}, token, status=507)
    call("PUT", "/galleries/101/search", {"description": "red hat"}, ann, status=204)
    call("DELETE", "/galleries/101/search", token=ann, status=204)
    call("GET", "/galleries/101/search", token=ann, status=404)

    # Staff can answer some searches, though notes for all of them would use up the reserve.
    assert until_refused(lambda: answer_oldest(staff)) > 0

    # Staff can still correct what's there, and runners can still sign in.
    call("POST", "/results", results({"303": 3601}), staff)
    cy = log_in("cy")

    call("PUT", "/galleries/303/opt-out", token=cy, status=204)
    assert call("GET", "/galleries", token=cy)["galleries"] == [{"bib": "303", "opted_out": True}]

    call("POST", f"/galleries/202/photos/{photo}/dispute", {"reason": "x" * 1_000}, bo, status=204)
    assert call("GET", "/galleries/202/photos", token=bo)["photos"] == []

    call("GET", f"/shared/{link['token']}", status=200)
    call("DELETE", f"/galleries/101/links/{link['id']}", token=ann, status=204)
    call("GET", f"/shared/{link['token']}", status=404)


def main():
    with small_race("128M") as race:
        play(race)


if __name__ == "__main__":
    main()
