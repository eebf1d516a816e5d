#!/usr/bin/env python3
"""Fills stores in other ways than the gate does, and measures the limits that README.md gives.

Run it in an empty folder, with the built server's path in PROGRAM and a free port in PORT.
"""
import itertools
import json
import os
import sys
from concurrent.futures import ThreadPoolExecutor

sys.dont_write_bytecode = True
sys.path.insert(0, os.path.join(os.path.dirname(os.path.abspath(__file__)), "..", "test"))
from support.client import call, log_in, send, tag, upload_path
from support.small_race import PICTURE, object_after_a_restart, small_race


def add_crowd(staff, _):
    reply, data = send("POST", upload_path(7200), PICTURE, staff)
    if reply.status != 201:
        return reply, data
    tags = {"tags": [tag("*", 0)] * 100}
    return send("POST", f"/photos/{json.loads(data)['id']}/tags", tags, staff)


def count_opt_outs(race):
    """Returns about how many others can opt out before 202 can't."""
    with ThreadPoolExecutor(8) as pool:
        for count in itertools.count(0, 1_000):
            if send("PUT", "/galleries/202/opt-out", token=race.bo)[0].status == 507:
                return count
            send("DELETE", "/galleries/202/opt-out", token=race.bo)
            paths = [f"/galleries/Y{count + i}/opt-out" for i in range(1_000)]
            list(pool.map(lambda path: call("PUT", path, token=race.staff), paths))


def after_corrections():
    """This is the fullest that staff can make a store."""
    with small_race("128M") as race:
        tags = race.add_crowds(1_000)
        race.fill(pause=5)
        refused = race.try_all("PUT", tags, tag(12345678, 200))
        assert 0 < len(refused) < len(tags)
        race.server.restart()
        call("PUT", refused[-1], tag("?", 16), race.staff, status=204)
        call("DELETE", refused[-1], token=race.staff, status=204)
        race.object(log_in("bo"))
        print(f"{len(tags) - len(refused)} corrections, then {count_opt_outs(race)} opt-outs")


def after_additions():
    with small_race("128M") as race:
        race.fill(pause=5)
        race.server.restart()
        print(f"no corrections, then {count_opt_outs(race)} opt-outs")


object_after_a_restart("256M", pause=5)
object_after_a_restart("128M", add_crowd, pause=5)
after_additions()
after_corrections()
