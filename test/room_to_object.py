#!/usr/bin/env python3
"""Has a runner sign in and opt out of a full store, after a restart and after staff's other work."""
import os
import sys
import tempfile
import time
from concurrent.futures import ThreadPoolExecutor

sys.dont_write_bytecode = True
from big_race import at, call, send, start, tag
from full_store import issue_codes, log_in, runner, until_refused, upload


class Race:
    """101 and 202 share a photo, and 101 has a link. The server has its own folder."""

    def __init__(self, memory):
        self.folder = tempfile.TemporaryDirectory(dir=".")
        os.environ.update(STET_MEMORY=memory, DATA=self.folder.name)

    def __enter__(self):
        self.server = start()
        return self

    def __exit__(self, *_):
        self.server.kill()
        self.server.wait()
        self.folder.cleanup()

    def set_up(self):
        self.staff = log_in("olga")
        finishes = {"901": 0, "902": 0, "903": 0, "101": 3600, "202": 3600, "12345678": 0}
        results = [{"bib": bib, "finished_at": at(seconds)} for bib, seconds in finishes.items()]
        call("POST", "/results", {"results": results}, self.staff)
        upload(self.staff, 0, [tag(901, 16), tag(902, 128), tag(903, 240)])
        upload(self.staff, 3600, [tag(101, 16, 16, 48), tag(202, 240, 16, 48)])
        ann, self.bo = runner(self.staff, "ann", "101"), runner(self.staff, "bo", "202")
        self.link = call("POST", "/galleries/101/links", {"lifetime_seconds": 3600}, ann)["token"]

    def add_crowds(self, count):
        """Returns the path of each tag, of which a photo has 100."""
        photos = [upload(self.staff, 7200, [tag("*", 0)] * 100) for _ in range(count)]
        views = [call("GET", f"/photos/{photo}", token=self.staff) for photo in photos]
        return [f"/photos/{view['id']}/tags/{it['id']}" for view in views for it in view["tags"]]

    def fill(self, add=issue_codes, pause=1):
        """Adds batches of 1,000 until they're refused even after a pause."""
        while until_refused(lambda: add(self.staff, 1_000)):
            time.sleep(pause)

    def restart(self):
        self.server.terminate()
        assert self.server.wait(30) == 0
        self.server = start()

    def object(self, token):
        for method, width in [("PUT", 240), ("DELETE", 320)]:
            call(method, "/galleries/202/opt-out", token=token, status=204)
            assert call("GET", f"/shared/{self.link}")["photos"][0]["width"] == width

    def try_all(self, method, paths, body):
        """Has 202 object after every thousand. Returns the paths that were refused."""
        refused = []
        with ThreadPoolExecutor(8) as pool:
            for first in range(0, len(paths), 1_000):
                batch = paths[first : first + 1_000]
                statuses = list(pool.map(lambda p: send(method, p, body, self.staff)[0].status, batch))
                assert set(statuses) <= {204, 507}, statuses
                refused += [path for path, status in zip(batch, statuses) if status == 507]
                self.object(self.bo)
        return refused


def after_a_restart(memory, add=issue_codes, pause=1):
    with Race(memory) as race:
        race.set_up()
        race.fill(add, pause)
        race.restart()
        race.object(log_in("bo"))


def after_decisions():
    with Race("128M") as race:
        race.set_up()
        tags = race.add_crowds(600)
        race.fill()
        refused = race.try_all("PUT", [f"{path}/decision" for path in tags], {"bib": "12345678"})
        assert 0 < len(refused) < len(tags)
        photo, tag_id = refused[-1].removesuffix("/decision").split("/tags/")
        shown = next(it for it in call("GET", photo, token=race.staff)["tags"] if it["id"] == tag_id)
        assert shown["verdict"] == "unmatched", shown

        for first in [0, 2]:
            call("PUT", tags[-1 - first], tag(12345678, 200), race.staff, status=204)
            call("DELETE", tags[-2 - first], token=race.staff, status=204)
            race.restart()
            race.object(log_in("bo"))


if __name__ == "__main__":
    after_a_restart("128M")
    after_decisions()
