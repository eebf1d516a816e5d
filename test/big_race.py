#!/usr/bin/env python3
"""Runs a big marathon through the built server, with the largest requests that it allows."""
import os
import random
import struct
import sys
import time
from concurrent.futures import ThreadPoolExecutor
from contextlib import contextmanager

sys.dont_write_bytecode = True
from support.client import call, jpeg, log_in, make_link, results, runner, shoot, tag
from support.server import Server

RUNNERS = 50_000  # five a second
PHOTOS = int(os.environ.get("PHOTOS", 2_000))
OFFSETS = {"north": 90, "south": -3600, "bridge": 86_400}


@contextmanager
def timed(what):
    began = time.monotonic()
    yield
    print(f"{time.monotonic() - began:7.3f} s  {what}", flush=True)


def import_results(staff, delay):
    for first in range(0, RUNNERS, 1_000):
        finishes = {str(bib): bib / 5 + delay for bib in range(first, first + 1_000)}
        call("POST", "/results", results(finishes), staff)


def shoot_crowd(staff, number):
    """Ten runners, of whom one is misread and one has a hidden digit."""
    first = number * (RUNNERS // PHOTOS)
    readings = [*range(first, first + 8), random.Random(number).randrange(RUNNERS)]
    readings.append(str(first + 8)[:-1] + "?")
    tags = [tag(reading, 16 * i) for i, reading in enumerate(readings)]
    camera = list(OFFSETS)[number % 3]
    shoot(staff, first / 5 + OFFSETS[camera], jpeg(160, 16, b"\x00\x80"), tags, camera)


def check_offsets(staff, delay):
    cameras = call("GET", "/cameras", token=staff)["cameras"]
    assert len(cameras) == len(OFFSETS)
    for camera in cameras:
        # The runners in a photo finish up to 1.4 s after it's taken.
        error = (OFFSETS[camera["name"]] - delay) * 1000 - camera["offset_ms"]
        assert 0 <= error <= 1400, camera


def set_up_race():
    """Returns a link of runner 25000's, and its largest photo."""
    staff = log_in("olga")
    with timed(f"import {RUNNERS} results"):
        import_results(staff, 1)
    with timed(f"upload and tag {PHOTOS} photos"), ThreadPoolExecutor(8) as pool:
        list(pool.map(lambda number: shoot_crowd(staff, number), range(PHOTOS)))
    check_offsets(staff, 1)
    with timed("correct every result"):
        import_results(staff, 0)
    check_offsets(staff, 0)
    with timed("opt out 2000 runners"), ThreadPoolExecutor(8) as pool:
        paths = [f"/galleries/{bib}/opt-out" for bib in range(1, RUNNERS, 25)]
        list(pool.map(lambda path: call("PUT", path, token=staff), paths))
    for path in ["/review?limit=200", "/photos?limit=200"]:
        with timed(path):
            assert len(call("GET", path, token=staff)["photos"]) == 200

    # Ann's code comes in the largest batch that's allowed.
    bibs = [str(bib) for bib in range(25_000, 26_000)]
    codes = call("POST", "/claim-codes", {"bibs": bibs}, staff)["codes"]
    code = next(issued["code"] for issued in codes if issued["bib"] == "25000")
    ann = log_in("ann", "/join")
    call("POST", "/galleries/25000/claim", {"code": code}, ann)
    link = make_link(ann, "25000")["token"]

    # Ann is in the middle of a ring of 99 people, any of whom may have opted out.
    picture = jpeg(7040, 4752, b"\x00" + b"\x55" * 63)
    assert 0 <= (32 << 20) - len(picture) < 200_000
    ring = [tag("*", 64 * i + 320, 16 if i % 2 else 4720) for i in range(97)]
    tags = [tag(25_000, 3400, 2000, 400), tag("*", 0, 2000), tag("Z?", 6000, 2100)] + ring
    call("PUT", "/galleries/Z1/opt-out", token=staff)
    with timed("upload 32 MB, with 100 tags"):
        photo = shoot(staff, 5_000 + OFFSETS["north"], picture, tags)
    with timed("open a gallery"):
        listed = call("GET", "/galleries/25000/photos", token=ann)["photos"][-1]
    crop = listed["shared_crop"]
    assert crop == {"left": 16, "top": 32, "right": 6000, "bottom": 4720}, crop
    assert listed["shared_square"] is None, listed
    assert call("GET", f"/galleries/25000/photos/{photo}/picture", token=ann) == picture
    return link, photo


def visit(link, photo):
    with timed("open a link"):
        shown = call("GET", f"/shared/{link}")["photos"][-1]
    assert shown == {"id": photo, "width": 5984, "height": 4688}, shown
    with timed("crop 32 MB"):
        cropped = call("GET", f"/shared/{link}/photos/{photo}/picture")
    assert struct.pack(">BHH", 8, 4688, 5984) in cropped[:200]
    call("GET", f"/shared/{link}/photos/{photo}/square", status=404)


def post_square(link):
    """Ann has 50 boxes, and only the last has room for a square, beside 50 who may have opted out."""
    staff, ann = log_in("olga"), log_in("ann")
    own = [tag(25_000, 16 * i) for i in range(49)] + [tag(25_000, 3400, 2000, 400)]
    others = [tag("Z?", 2000, 64 * i) for i in range(50)]
    picture = jpeg(7040, 4752, b"\x00" + b"\x55" * 63)
    photo = shoot(staff, 5_000 + OFFSETS["north"], picture, own + others)
    square = call("GET", "/galleries/25000/photos", token=ann)["photos"][-1]["shared_square"]
    assert square == {"left": 2016, "top": 0, "right": 6768, "bottom": 4752}, square
    with timed("cut a square from 32 MB"):
        sent = call("GET", f"/shared/{link}/photos/{photo}/square")
    assert struct.pack(">BHH", 8, 4752, 4752) in sent[:200]


def search():
    """Runner 30000 is somewhere in each of 200 photos of 100 people whose bibs are partly hidden."""
    staff = log_in("olga")
    bo = runner(staff, "bo", "30000")
    call("PUT", "/galleries/30000/search", {"description": "\x01" * 1_000}, bo)
    picture, crowd = jpeg(1600, 16, b"\x00\x80"), [tag("3000?", 16 * i) for i in range(100)]
    photos = [shoot(staff, 6_000 + OFFSETS["north"], picture, crowd) for _ in range(200)]
    with timed("list 200 of 20,000 leads"):
        leads = call("GET", "/searches/30000/leads?limit=200", token=staff)["leads"]
    assert len(leads) == 200 and leads[-1]["hidden"]

    views = [call("GET", f"/photos/{photo}", token=staff) for photo in photos]
    tags = [{"photo": view["id"], "tag": view["tags"][-1]["id"]} for view in views]
    search_id = call("GET", "/searches", token=staff)["searches"][0]["id"]
    answer = {"search": search_id, "tags": tags, "note": "\x01" * 1_000}
    with timed("answer with 200 of them"):
        call("POST", "/searches/30000/answer", answer, staff)
    for photo in photos:
        call("GET", f"/galleries/30000/photos/{photo}/picture", token=bo)


def main():
    with Server() as server:
        link, photo = set_up_race()
        visit(link, photo)
        search()
        server.kill()
        with timed("restart after a kill"):
            server.start()
        visit(link, photo)
        post_square(link)
        server.stop()


if __name__ == "__main__":
    main()
