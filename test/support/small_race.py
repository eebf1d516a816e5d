"""A small race on a server with little memory, and the ways to fill that."""
import itertools
import time
from concurrent.futures import ThreadPoolExecutor
from contextlib import contextmanager

from .client import call, jpeg, log_in, make_link, results, runner, send, shoot, tag
from .server import Server

PICTURE = jpeg(320, 160, b"\x00\x80")
unused_bibs = (f"X{number}" for number in itertools.count())


def new_bibs(count):
    return list(itertools.islice(unused_bibs, count))


def issue_codes(staff, count):
    return send("POST", "/claim-codes", {"bibs": new_bibs(count)}, staff)


def until_refused(add):
    """Returns how many additions were saved."""
    for saved in range(50_000):
        reply, data = add()
        if reply.status == 507:
            return saved
        assert reply.status < 300, (reply.status, data[:200])
    raise AssertionError("the store never filled")


@contextmanager
def small_race(memory):
    with Server(memory) as server:
        yield Race(server)


class Race:
    """Ann and Bo are 101 and 202, who share a photo. Ann has a link."""

    def __init__(self, server):
        self.server = server
        self.staff = staff = log_in("olga")
        finishes = {"901": 0, "902": 0, "903": 0, "101": 3600, "202": 3600, "12345678": 0}
        call("POST", "/results", results(finishes), staff)
        shoot(staff, 0, PICTURE, [tag(901, 16), tag(902, 128), tag(903, 240)])
        self.photo = shoot(staff, 3600, PICTURE, [tag(101, 16, 16, 48), tag(202, 240, 16, 48)])
        self.ann, self.bo = runner(staff, "ann", "101"), runner(staff, "bo", "202")
        self.link = make_link(self.ann, "101")

    def add_crowds(self, count):
        """Returns the path of each tag, of which a photo has 100."""
        photos = [shoot(self.staff, 7200, PICTURE, [tag("*", 0)] * 100) for _ in range(count)]
        views = [call("GET", f"/photos/{photo}", token=self.staff) for photo in photos]
        return [f"/photos/{view['id']}/tags/{it['id']}" for view in views for it in view["tags"]]

    def fill(self, add=issue_codes, pause=1):
        """Adds batches of 1,000 until they're refused even after a pause."""
        while until_refused(lambda: add(self.staff, 1_000)):
            time.sleep(pause)

    def object(self, token):
        """Has 202 opt out and back in, and sees that the link follows."""
        for method, width in [("PUT", 240), ("DELETE", 320)]:
            call(method, "/galleries/202/opt-out", token=token, status=204)
            assert call("GET", f"/shared/{self.link['token']}")["photos"][0]["width"] == width

    def try_all(self, method, paths, body):
        """Has 202 object after every thousand. Returns the paths that were refused."""
        refused = []

        def status_of(path):
            return send(method, path, body, self.staff)[0].status

        with ThreadPoolExecutor(8) as pool:
            for first in range(0, len(paths), 1_000):
                batch = paths[first : first + 1_000]
                statuses = list(pool.map(status_of, batch))
                assert set(statuses) <= {204, 507}, statuses
                refused += [path for path, status in zip(batch, statuses) if status == 507]
                self.object(self.bo)
        return refused


def object_after_a_restart(memory, add=issue_codes, pause=1):
    with small_race(memory) as race:
        race.fill(add, pause)
        race.server.restart()
        race.object(log_in("bo"))
