"""Starts the built server and calls it, for every script in test/ and slow/.

PROGRAM is the server's path, and PORT a free port. A date is a number of seconds since 1970, and a
block is text or a value from the ipaddress module.
"""
import http.client
import json
import os
import re
import subprocess
import tempfile
import time
import uuid
from contextlib import contextmanager
from datetime import datetime, timezone
from ipaddress import IPv4Address

OPERATOR, GATEWAY = "operator-token-for-tests", "gateway-token-for-tests"
DAY = 86_400
DAY_0 = int(time.time())

# A script sets this to send a new key with every call, so that each write's reply is stored.
sends_idempotency_keys = False

_slowest = {}


def on_day(days):
    return DAY_0 + days * DAY


def date(seconds):
    moment = datetime.fromtimestamp(seconds, timezone.utc)
    return moment.isoformat(timespec="milliseconds").replace("+00:00", "Z")


def sleep_until(seconds):
    assert time.time() < seconds, "setting up took too long"
    time.sleep(seconds - time.time())


@contextmanager
def server(**settings):
    """Runs the server with these variables, on an empty folder unless one is DATA. Yields its process."""
    with tempfile.TemporaryDirectory() as empty:
        usual = {"OPERATOR_TOKENS": f"olga:{OPERATOR}", "GATEWAY_TOKENS": f"edge:{GATEWAY}", "DATA": empty}
        environment = os.environ | usual | settings
        process = subprocess.Popen([os.environ["PROGRAM"]], env=environment, stdout=subprocess.PIPE)
        try:
            assert process.stdout.readline(), "the server didn't start"
            yield process
        finally:
            process.kill()
            process.wait()


@contextmanager
def server_ready_before(set_up, seconds):
    """Runs a server on which `set_up(instant)` has booked things for an instant that's still ahead.

    Yields the instant, and what `set_up` returned. The instant has to be chosen first, so `seconds`
    is a guess at how long setting up takes. On a slower machine, this starts over with twice as long.
    """
    to_spare = 3
    for allowed in [seconds, 2 * seconds, 4 * seconds, 8 * seconds]:
        with server():
            instant = int(time.time()) + allowed + to_spare
            try:
                made = set_up(instant)
            except AssertionError:
                # Once the instant has come, the service is right to refuse a grant that ends then.
                if time.time() < instant:
                    raise
            else:
                if time.time() < instant - to_spare:
                    yield instant, made
                    return
        print(f"Setting up took over {allowed} s.")
    raise AssertionError("setting up took too long")


def call(method, path, body=None, token=OPERATOR):
    """Returns the status and the reply."""
    began = time.monotonic()
    connection = http.client.HTTPConnection("127.0.0.1", int(os.environ["PORT"]), timeout=300)
    headers = {"authorization": f"Bearer {token}", "content-type": "application/json"}
    if sends_idempotency_keys:
        headers["idempotency-key"] = str(uuid.uuid4())
    connection.request(method, path, body and json.dumps(body, default=_in_full), headers)
    reply = connection.getresponse()
    text = reply.read()
    connection.close()
    _note_time(method, path, token, time.monotonic() - began)
    return reply.status, json.loads(text) if text else {}


def _in_full(block):
    """Spells a block or an address in the longest way, which makes the largest bodies."""
    return block.exploded


def _note_time(method, path, token, seconds):
    route = re.sub(r"/(partners|keys|grants|exclusions|addresses)/[^/]+", r"/\1/*", path.split("?")[0])
    caller = {OPERATOR: "an operator", GATEWAY: "a gateway"}.get(token, "a partner")
    label = f"{method} {route} by {caller}"
    _slowest[label] = max(_slowest.get(label, 0), seconds)


def print_slowest_calls():
    print("The slowest of each call:")
    for label, seconds in _slowest.items():
        print(f"  {label}: {seconds * 1000:.0f} ms")


def expect(status, method, path, body=None, token=OPERATOR, error=None):
    """Returns the reply, which has to have this status, and this error code if one is given."""
    got, reply = call(method, path, body, token)
    assert got == status and error in (None, reply.get("error")), (method, path, got, reply)
    return reply


def add_partner(partner):
    """Returns the new partner's key."""
    expect(201, "POST", "/partners", {"id": partner})
    return expect(201, "POST", f"/partners/{partner}/keys")["key"]


def try_to_ask(partner, blocks, start=None, end=on_day(90), replaces=None, token=OPERATOR):
    """Returns the status and the reply. `replaces` is a grant's path, for a move with no overlap."""
    body = {"blocks": blocks, "ends_at": date(end)}
    if start:
        body["starts_at"] = date(start)
    if replaces:
        body["replaces"] = {"grant": replaces.split("/")[-1], "overlap_seconds": 0}
    return call("POST", f"/partners/{partner}/grants", body, token)


def ask(partner, blocks, **options):
    """Like `try_to_ask`, for a request that has to be accepted. Returns its path."""
    status, reply = try_to_ask(partner, blocks, **options)
    assert status == 201, (partner, status, reply)
    return f"/partners/{partner}/grants/{reply['id']}"


def book(partner, blocks, **options):
    """Approves the blocks in as few grants as can hold them, and returns the last one's path."""
    for at in range(0, len(blocks), 500):
        path = ask(partner, blocks[at : at + 500], **options)
        expect(200, "POST", f"{path}/approve")
    return path


def cut(partner, block, start=None):
    """Returns the exclusion's path."""
    path, body = f"/partners/{partner}/exclusions", {"block": block}
    if start:
        body["starts_at"] = date(start)
    return f"{path}/" + expect(201, "POST", path, body)["id"]


def report(addresses):
    """Returns how many of the addresses were recorded, and how many ignored."""
    return expect(200, "POST", "/traffic", {"addresses": addresses}, GATEWAY)


def whole_list():
    return expect(200, "GET", "/allowlist", token=GATEWAY)


def singles(numbers, first="10.0.0.0"):
    """Returns an address for each number. No two of them merge."""
    base = IPv4Address(first)
    return [str(base + 2 * number) for number in numbers]
