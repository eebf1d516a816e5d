#!/usr/bin/env python3
"""Fills the built server's memory, and then has runners opt out, dispute and revoke."""
import itertools
import os
import sys
from concurrent.futures import ThreadPoolExecutor

sys.dont_write_bytecode = True
from big_race import at, call, jpeg, send, start, tag

PICTURE = jpeg(320, 160, b"\x00\x80")
new_bibs = (f"X{number}" for number in itertools.count())


def upload_path(seconds):
    return f"/photos?camera=north&taken_at={at(seconds)}"


def upload(staff, seconds, tags):
    photo = call("POST", upload_path(seconds), PICTURE, staff)["id"]
    call("POST", f"/photos/{photo}/tags", {"tags": tags}, staff)
    return photo


def log_in(name, route="/login"):
    return call("POST", route, {"name": name, "password": f"{name} password"})["token"]


def claim(staff, token, bib):
    code = call("POST", "/claim-codes", {"bibs": [bib]}, staff)["codes"][0]["code"]
    call("POST", f"/galleries/{bib}/claim", {"code": code}, token)


def runner(staff, name, bib):
    token = log_in(name, "/join")
    claim(staff, token, bib)
    return token


def issue_codes(staff, count):
    return send("POST", "/claim-codes", {"bibs": list(itertools.islice(new_bibs, count))}, staff)


def add_results(staff, count):
    results = [{"bib": bib, "finished_at": at(0)} for bib in itertools.islice(new_bibs, count)]
    return send("POST", "/results", {"results": results}, staff)


def until_refused(add):
    """Returns how many additions were saved."""
    for saved in range(50_000):
        reply, data = add()
        if reply.status == 507:
            return saved
        assert reply.status < 300, (reply.status, data[:200])
    raise AssertionError("the store never filled")


def open_searches(staff, count):
    """Staff own the galleries, since signing up is slow."""
    bibs = list(itertools.islice(new_bibs, count))
    results = [{"bib": bib, "finished_at": at(0)} for bib in bibs]
    call("POST", "/results", {"results": results}, staff)

    def open_search(issued):
        call("POST", f"/galleries/{issued['bib']}/claim", {"code": issued["code"]}, staff)
        call("PUT", f"/galleries/{issued['bib']}/search", {"description": "red cap"}, staff)

    with ThreadPoolExecutor(8) as pool:
        list(pool.map(open_search, call("POST", "/claim-codes", {"bibs": bibs}, staff)["codes"]))


def answer_oldest(staff):
    search = call("GET", "/searches?limit=1", token=staff)["searches"][0]
    answer = {"search": search["id"], "tags": [], "note": "x" * 1_000}
    return send("POST", f"/searches/{search['bib']}/answer", answer, staff)


def play():
    staff = log_in("olga")
    finishes = {"901": 0, "902": 0, "903": 0, "101": 3600, "202": 3600, "303": 3600}
    results = [{"bib": bib, "finished_at": at(seconds)} for bib, seconds in finishes.items()]
    call("POST", "/results", {"results": results}, staff)
    upload(staff, 0, [tag(901, 16), tag(902, 128), tag(903, 240)])
    photo = upload(staff, 3600, [tag(101, 16), tag(202, 240)])
    ann, bo = runner(staff, "ann", "101"), runner(staff, "bo", "202")
    runner(staff, "cy", "303")
    link = call("POST", "/galleries/101/links", {"lifetime_seconds": 3600}, ann)
    call("PUT", "/galleries/101/search", {"description": "red cap"}, ann)
    claim(staff, staff, "901")
    claim(staff, staff, "902")
    call("PUT", "/galleries/901/search", {"description": "red cap"}, staff)
    for _ in range(5):
        open_searches(staff, 1_000)
    untagged = iter([upload(staff, 0, []) for _ in range(500)])

    # Staff add all that they can, in each way. One batch may be refused while there's still room
    # for the next.
    for count in [1_000, 1_000, 100, 1]:
        until_refused(lambda: issue_codes(staff, count))
        until_refused(lambda: add_results(staff, count))
    tags = {"tags": [tag("*", 0)] * 100}
    until_refused(lambda: send("POST", f"/photos/{next(untagged)}/tags", tags, staff))
    pictures = len(os.listdir("data/pictures"))
    pictures += until_refused(lambda: send("POST", upload_path(0), PICTURE, staff))
    assert len(os.listdir("data/pictures")) == pictures, "a refused picture was kept"
    call("POST", "/galleries/101/links", {"lifetime_seconds": 3600}, ann, status=507)
    call("POST", "/join", {"name": "di", "password": "di password"}, status=507)

    # Nobody can add to the searches, not even staff who have galleries of their own.
    for bib, token in [("202", bo), ("101", ann), ("901", staff), ("902", staff)]:
        call("PUT", f"/galleries/{bib}/search", {"description": "a blue cap"}, token, status=507)
    call("PUT", "/galleries/101/search", {"description": "red hat"}, ann, status=204)
    call("DELETE", "/galleries/101/search", token=ann, status=204)
    call("GET", "/galleries/101/search", token=ann, status=404)

    # Staff can answer some searches, though notes for all of them would use up the reserve.
    assert until_refused(lambda: answer_oldest(staff)) > 0

    # Staff can still correct what's there, and runners can still sign in.
    call("POST", "/results", {"results": [{"bib": "303", "finished_at": at(3601)}]}, staff)
    cy = log_in("cy")

    call("PUT", "/galleries/303/opt-out", token=cy, status=204)
    assert call("GET", "/galleries", token=cy)["galleries"] == [{"bib": "303", "opted_out": True}]

    call("POST", f"/galleries/202/photos/{photo}/dispute", {"reason": "x" * 1_000}, bo, status=204)
    assert call("GET", "/galleries/202/photos", token=bo)["photos"] == []

    call("GET", f"/shared/{link['token']}", status=200)
    call("DELETE", f"/galleries/101/links/{link['id']}", token=ann, status=204)
    call("GET", f"/shared/{link['token']}", status=404)


def main():
    os.environ["STET_MEMORY"] = "128M"
    server = start()
    try:
        play()
    finally:
        server.kill()


if __name__ == "__main__":
    main()
