"""The requests that the scripts share."""
import http.client
import json
import os
import struct
from datetime import datetime, timedelta, timezone


def send(method, path, body=None, token=None):
    headers = {"authorization": f"Bearer {token}"} if token else {}
    if isinstance(body, dict):
        body, headers["content-type"] = json.dumps(body), "application/json"
    connection = http.client.HTTPConnection("127.0.0.1", os.environ["PORT"], timeout=60)
    connection.request(method, path, body, headers)
    reply = connection.getresponse()
    data = reply.read()
    connection.close()
    return reply, data


def call(method, path, body=None, token=None, status=None):
    reply, data = send(method, path, body, token)
    is_expected = reply.status == status if status else reply.status < 300
    assert is_expected, (method, path, reply.status, data[:200])
    return json.loads(data) if "json" in reply.getheader("content-type", "") else data


def at(seconds):
    moment = datetime(2027, 4, 11, 11, tzinfo=timezone.utc) + timedelta(seconds=seconds)
    return moment.isoformat(timespec="milliseconds").replace("+00:00", "Z")


def jpeg(width, height, block):
    """A gray picture. Its codes make each value one byte, and a byte of 0x80 end a block early."""

    def segment(marker, body):
        return bytes([0xFF, marker]) + struct.pack(">H", len(body) + 2) + body

    def counts(*lengths):
        return bytes(lengths.count(length) for length in range(1, 17))

    return (
        b"\xff\xd8"
        + segment(0xDB, bytes([0] + [1] * 64))
        + segment(0xC0, struct.pack(">BHHB", 8, height, width, 1) + b"\x01\x11\x00")
        + segment(0xC4, b"\x00" + counts(8) + b"\x00")
        + segment(0xC4, b"\x10" + counts(1, 8) + b"\x07\x00")
        + segment(0xDA, b"\x01\x01\x00\x00\x3f\x00")
        + block * (width // 8 * (height // 8))
        + b"\xff\xd9"
    )


def tag(reading, left, top=0, size=16):
    box = {"left": left, "top": top, "right": left + size, "bottom": top + size}
    return {"reading": str(reading), "box": box}


def log_in(name, route="/login"):
    return call("POST", route, {"name": name, "password": f"{name} password"})["token"]


def claim(staff, token, bib):
    code = call("POST", "/claim-codes", {"bibs": [bib]}, staff)["codes"][0]["code"]
    call("POST", f"/galleries/{bib}/claim", {"code": code}, token)


def runner(staff, name, bib):
    token = log_in(name, "/join")
    claim(staff, token, bib)
    return token


def make_link(token, bib, status=None):
    return call("POST", f"/galleries/{bib}/links", {"lifetime_seconds": 3600}, token, status)


def results(finishes):
    """The body for POST /results, from each bib's seconds."""
    return {"results": [{"bib": bib, "finished_at": at(when)} for bib, when in finishes.items()]}


def upload_path(seconds, camera="north"):
    return f"/photos?camera={camera}&taken_at={at(seconds)}"


def shoot(staff, seconds, picture, tags, camera="north"):
    """Uploads a photo and tags it. `seconds` is by the camera's clock."""
    photo = call("POST", upload_path(seconds, camera), picture, staff)["id"]
    call("POST", f"/photos/{photo}/tags", {"tags": tags}, staff)
    return photo
