"""Helpers for the scripts that run the built server with very many blocks.

PROGRAM is the server's path, and PORT a free port.
"""
import http.client
import json
import os
import subprocess
import tempfile
import time
from contextlib import contextmanager
from datetime import datetime, timezone
from ipaddress import IPv4Address

OPERATOR, GATEWAY = "operator-token-for-tests", "gateway-token-for-tests"
DAY_0 = int(time.time())


def on_day(days):
    return DAY_0 + days * 86_400


def date(seconds):
    return datetime.fromtimestamp(seconds, timezone.utc).strftime("%Y-%m-%dT%H:%M:%S.000Z")


def sleep_until(seconds):
    assert time.time() < seconds, "setting up took too long"
    time.sleep(seconds - time.time())


@contextmanager
def server(data=None):
    """Runs the server on a folder of data, or on an empty one."""
    with tempfile.TemporaryDirectory() as empty:
        settings = {
            "OPERATOR_TOKENS": f"olga:{OPERATOR}",
            "GATEWAY_TOKENS": f"edge:{GATEWAY}",
            "DATA": data or empty,
        }
        process = subprocess.Popen([os.environ["PROGRAM"]], env=os.environ | settings, stdout=subprocess.PIPE)
        try:
            assert process.stdout.readline(), "the server didn't start"
            yield
        finally:
            process.kill()
            process.wait()


def call(method, path, body=None, token=OPERATOR):
    """Returns the status and the reply."""
    connection = http.client.HTTPConnection("127.0.0.1", int(os.environ["PORT"]), timeout=300)
    headers = {"authorization": f"Bearer {token}", "content-type": "application/json"}
    connection.request(method, path, body and json.dumps(body), headers)
    reply = connection.getresponse()
    text = reply.read()
    connection.close()
    return reply.status, json.loads(text) if text else {}


def expect(status, method, path, body=None, token=OPERATOR):
    got, reply = call(method, path, body, token)
    assert got == status, (method, path, got, reply)
    return reply


def add_partner(partner):
    """Returns the new partner's key."""
    expect(201, "POST", "/partners", {"id": partner})
    return expect(201, "POST", f"/partners/{partner}/keys")["key"]


def ask(partner, blocks, start=DAY_0, end=on_day(90), token=OPERATOR, **more):
    """Returns the request's path."""
    path = f"/partners/{partner}/grants"
    body = {"blocks": blocks, "starts_at": date(start), "ends_at": date(end), **more}
    return f"{path}/" + expect(201, "POST", path, body, token)["id"]


def book(partner, blocks, **dates):
    """Approves the blocks in as few grants as can hold them, and returns the last one's path."""
    for at in range(0, len(blocks), 500):
        path = ask(partner, blocks[at : at + 500], **dates)
        expect(200, "POST", f"{path}/approve")
    return path


def cut(partner, block):
    """Returns the exclusion's path."""
    path = f"/partners/{partner}/exclusions"
    return f"{path}/" + expect(201, "POST", path, {"block": block})["id"]


def singles(numbers, first="10.0.0.0"):
    """Returns an address for each number. No two of them merge."""
    base = IPv4Address(first)
    return [str(base + 2 * number) for number in numbers]


def whole_list():
    return expect(200, "GET", "/allowlist", token=GATEWAY)
