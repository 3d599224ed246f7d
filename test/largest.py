#!/usr/bin/env python3
"""Runs the built server at its limits, and checks its lists against Python's ipaddress module.

PROGRAM is the server's path, and PORT a free port.
"""
import http.client
import json
import os
import random
import subprocess
import time
from datetime import datetime, timedelta, timezone
from ipaddress import IPv4Network, IPv6Network, collapse_addresses

OPERATOR, GATEWAY = "operator-token-for-tests", "gateway-token-for-tests"
rng = random.Random(1)
slowest = {}


def start():
    tokens = {"OPERATOR_TOKENS": f"olga:{OPERATOR}", "GATEWAY_TOKENS": f"edge:{GATEWAY}"}
    server = subprocess.Popen([os.environ["PROGRAM"]], env=os.environ | tokens, stdout=subprocess.PIPE)
    assert server.stdout.readline(), "the server didn't start"
    return server


def call(label, method, path, body=None, token=OPERATOR):
    began = time.monotonic()
    connection = http.client.HTTPConnection("127.0.0.1", int(os.environ["PORT"]))
    headers = {"authorization": f"Bearer {token}", "content-type": "application/json"}
    connection.request(method, path, body and json.dumps(body), headers)
    reply = connection.getresponse()
    text = reply.read()
    connection.close()
    slowest[label] = max(slowest.get(label, 0), time.monotonic() - began)
    assert reply.status < 300, (label, reply.status, text)
    return text and json.loads(text)


def grant(partner, blocks, seconds=86_400, replaces=None):
    ends_at = datetime.now(timezone.utc) + timedelta(seconds=seconds)
    body = {"blocks": [block.exploded for block in blocks], "ends_at": ends_at.isoformat()}
    if replaces:
        body["replaces"] = {"grant": replaces.split("/")[-1], "overlap_seconds": 0}
    path = f"/partners/{partner}/grants"
    path += "/" + call("request", "POST", path, body)["id"]
    call("approve", "POST", f"{path}/approve")
    return path


def whole_list():
    return call("whole list", "GET", "/allowlist", token=GATEWAY)


def check(ipv4, ipv6, earlier):
    """Checks the whole list, and that an earlier one becomes it by the changes since."""
    now = whole_list()
    expected = [str(block) for blocks in (ipv4, ipv6) for block in collapse_addresses(blocks)]
    assert now["blocks"] == expected
    changes = call("changes", "GET", f"/allowlist/changes?since={earlier['version']}", token=GATEWAY)
    assert set(changes["added"]) == set(expected) - set(earlier["blocks"])
    assert set(changes["removed"]) == set(earlier["blocks"]) - set(expected)
    return now


server = start()
try:
    empty = whole_list()

    # Twenty partners each fill their quota with blocks that overlap and touch.
    ipv4 = []
    for number in range(20):
        call("add partner", "POST", "/partners", {"id": f"p{number}"})
        for _ in range(4):
            blocks = [
                IPv4Network((10 << 24 | number << 16 | rng.getrandbits(16), rng.randint(28, 32)), False)
                for _ in range(500)
            ]
            grant(f"p{number}", blocks)
            ipv4 += blocks
    full = check(ipv4, [], empty)

    # One partner has the most exclusions, each of which breaks an IPv6 /32 into 96 blocks.
    call("add partner", "POST", "/partners", {"id": "holes"})
    wide = [IPv6Network((0x2001_0000 + 2 * number << 96, 32)) for number in range(250)]
    ipv6, holes = [], []
    for block in wide:
        hole = IPv6Network(block[rng.getrandbits(96)])
        holes.append(hole)
        last = call("exclude", "POST", "/partners/holes/exclusions", {"block": str(hole)})
        ipv6 += block.address_exclude(hole)
    broken = grant("holes", wide)
    call("lift", "DELETE", f"/partners/holes/exclusions/{last['id']}")
    last = call("exclude", "POST", "/partners/holes/exclusions", {"block": last["block"]})
    largest = check(ipv4, ipv6, full)

    # The largest reports, until the partner is past its limit on addresses.
    for _ in range(22):
        addresses = [rng.choice(wide)[rng.getrandbits(96)].exploded for _ in range(1000)]
        receipt = call("traffic", "POST", "/traffic", {"addresses": addresses}, GATEWAY)
        assert receipt == {"recorded": 1000, "ignored": 0}

    server.kill()
    server.wait()
    server = start()
    assert whole_list() == largest

    # Another partner fills the holes, so each of its addresses is deep inside a listed block.
    call("add partner", "POST", "/partners", {"id": "filler"})
    filling = grant("filler", holes)
    check(ipv4, wide, largest)
    addresses = [str(hole[0]) for hole in holes] * 4
    receipt = call("traffic from merged blocks", "POST", "/traffic", {"addresses": addresses}, GATEWAY)
    assert receipt == {"recorded": 1000, "ignored": 0}
    call("end", "POST", f"{filling}/end")

    call("end", "POST", f"{broken}/end")
    check(ipv4, [], largest)

    # A wide grant comes and goes around many single addresses, which leave a great many gaps.
    around = IPv6Network("2001:db8::/32")
    singles = [IPv6Network(around[rng.getrandbits(96)]) for _ in range(1999)]
    call("add partner", "POST", "/partners", {"id": "singles"})
    for at in range(0, len(singles), 500):
        grant("singles", singles[at : at + 500])
    call("end", "POST", grant("singles", [around]) + "/end")
    check(ipv4, singles, largest)

    # The grant with the most blocks expires by the real clock.
    grant("holes", wide, seconds=5)
    time.sleep(5)
    check(ipv4, singles, empty)

    # At its quota, that partner has everything cut out and given back, and renews each grant.
    call("lift", "DELETE", f"/partners/holes/exclusions/{last['id']}")
    held = [grant("holes", wide * 2) for _ in range(4)]
    before = whole_list()
    everything = call("exclude", "POST", "/partners/holes/exclusions", {"block": "2000::/3"})
    call("lift", "DELETE", f"/partners/holes/exclusions/{everything['id']}")
    for path in held:
        grant("holes", wide * 2, replaces=path)
    assert whole_list()["blocks"] == before["blocks"]

    server.terminate()
    assert server.wait(30) == 0, "the server didn't stop cleanly"
finally:
    server.kill()

print(f"{len(largest['blocks'])} blocks. The slowest of each call:")
for label, seconds in slowest.items():
    print(f"  {label}: {seconds * 1000:.0f} ms")
