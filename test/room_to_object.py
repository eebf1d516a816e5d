#!/usr/bin/env python3
"""Has a runner sign in and opt out of a full store, after a restart and after staff's other work."""
import sys

sys.dont_write_bytecode = True
from support.client import call, log_in, tag
from support.small_race import object_after_a_restart, small_race


def object_after_decisions():
    with small_race("128M") as race:
        tags = race.add_crowds(600)
        race.fill()
        refused = race.try_all("PUT", [f"{path}/decision" for path in tags], {"bib": "12345678"})
        assert 0 < len(refused) < len(tags)
        photo, tag_id = refused[-1].removesuffix("/decision").split("/tags/")
        shown = next(it for it in call("GET", photo, token=race.staff)["tags"] if it["id"] == tag_id)
        assert shown["verdict"] == "unmatched", shown

        for first in [0, 2]:
            call("PUT", tags[-1 - first], tag(12345678, 200), race.staff, status=204)
            call("DELETE", tags[-2 - first], token=race.staff, status=204)
            race.server.restart()
            race.object(log_in("bo"))


if __name__ == "__main__":
    object_after_a_restart("128M")
    object_after_decisions()
