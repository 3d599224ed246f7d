#!/usr/bin/env python3
"""Books ahead at the limits on the built server, and reads the list without pause across a handover.

PROGRAM is the server's path, and PORT a free port. PAIRS is how many handovers happen at once.
"""
import http.client
import json
import os
import random
import subprocess
import time
from datetime import datetime, timezone
from ipaddress import IPv6Network

OPERATOR, GATEWAY = "operator-token-for-tests", "gateway-token-for-tests"
PAIRS = int(os.environ.get("PAIRS", 10))
DAY = 86_400
rng = random.Random(1)
slowest = {}


def call(label, method, path, body=None, token=OPERATOR, refusal=None):
    began = time.monotonic()
    connection = http.client.HTTPConnection("127.0.0.1", int(os.environ["PORT"]))
    headers = {"authorization": f"Bearer {token}", "content-type": "application/json"}
    connection.request(method, path, body and json.dumps(body), headers)
    reply = connection.getresponse()
    text = reply.read()
    connection.close()
    slowest[label] = max(slowest.get(label, 0), time.monotonic() - began)
    answer = json.loads(text) if text else {}
    assert answer.get("error") == refusal, (label, reply.status, text)
    return answer


def date(seconds):
    return datetime.fromtimestamp(seconds, timezone.utc).strftime("%Y-%m-%dT%H:%M:%S.000Z")


def add_partner(partner):
    call("add partner", "POST", "/partners", {"id": partner})


def book(partner, blocks, start, end, refusal=None):
    body = {"blocks": [str(block) for block in blocks], "starts_at": date(start), "ends_at": date(end)}
    path = f"/partners/{partner}/grants"
    path += "/" + call("request", "POST", path, body)["id"]
    return call("approve", "POST", f"{path}/approve", refusal=refusal)


def cut(partner, block, start):
    path = f"/partners/{partner}/exclusions"
    return f"{path}/" + call("exclude", "POST", path, {"block": str(block), "starts_at": date(start)})["id"]


def quota_of_hosts(net):
    """Returns the blocks for four of the largest grants. No two of them merge."""
    hosts = [f"10.{net}.{number // 128}.{number % 128 * 2}" for number in range(2000)]
    return [hosts[at : at + 500] for at in range(0, 2000, 500)]


def whole_list():
    return call("whole list", "GET", "/allowlist", token=GATEWAY)


def holder(address):
    return call("holder", "GET", f"/addresses/{address}")["partner"]


def hand_over_at_one_instant():
    """Partners at their quotas each hand everything to another, and one hands over 250 holes."""
    wide = [IPv6Network((0x2001_0000 + 2 * number << 96, 32)) for number in range(250)]
    holes = [block[rng.getrandbits(96)] for block in wide]
    now = int(time.time())
    instant = now + 20 + PAIRS * PAIRS // 100
    for partner in ["holes", "filler"]:
        add_partner(partner)
    book("holes", wide, now, now + DAY)
    cuts = [cut("holes", hole, instant) for hole in holes]
    book("filler", holes, instant, now + DAY)
    refusal = call("lift", "DELETE", cuts[-1], refusal="address_taken")
    assert (refusal["block"], refusal["from"]) == (f"{holes[-1]}/128", date(instant))

    for net in range(PAIRS):
        for partner, start, end in [(f"old{net}", now, instant), (f"new{net}", instant, now + DAY)]:
            add_partner(partner)
            for blocks in quota_of_hosts(net):
                book(partner, blocks, start, end)

    before = whole_list()
    assert len(before["blocks"]) == PAIRS * 2000 + 250
    assert holder("10.0.0.0") == "old0" and holder(holes[0]) == "holes", "booking took too long"
    time.sleep(max(0, instant - 1 - time.time()))
    while time.time() < instant + 1:
        assert whole_list() == before
    assert whole_list() == before
    assert holder(f"10.{PAIRS - 1}.0.0") == f"new{PAIRS - 1}" and holder(holes[0]) == "filler"


def book_around_everyone():
    """A partner at its quota has a block around all of those, which is cut out from it."""
    now = int(time.time())
    add_partner("around")
    around = cut("around", "10.0.0.0/8", now + 60)
    for number in range(249):
        cut("around", f"10.{number}.0.0/17", now + 60)
    for blocks in quota_of_hosts(255):
        book("around", blocks[1:] + ["10.0.0.0/8"], now + 60, now + DAY)
    call("lift", "DELETE", around)  # The other exclusions still cover everyone's addresses.

    add_partner("late")
    refusal = book("late", ["0.0.0.0/0"], now + 30, now + DAY, refusal="address_taken")
    assert refusal["from"] == date(now + 30)


def reschedule(grant, start, key=None, refusal=None):
    path = f"/partners/{grant['partner']}/grants/{grant['id']}/reschedule"
    label = "reschedule as a partner" if key else "reschedule as an operator"
    call(label, "POST", path, {"starts_at": date(start)}, key or OPERATOR, refusal)


def reschedule_over_many_grants():
    """The largest grant moves back over 1,500 others and 250 exclusions."""
    start = int(time.time()) + DAY
    add_partner("slipping")
    key = call("issue key", "POST", "/partners/slipping/keys")["key"]
    blocks = [IPv6Network((0x3FFF << 112 | number << 64, 126)) for number in range(500)]
    for number, block in enumerate(blocks):
        if number < 250:
            cut("slipping", block[3], start)
        parts = [block[0], block[1], block[2] if number < 250 else f"{block[2]}/127"]
        for part in parts:
            book("slipping", [part], start - number, start + DAY + number)

    grant = book("slipping", blocks, start + DAY, start + 2 * DAY)
    for caller in [key, None]:
        reschedule(grant, start, key, refusal="needs_operator")
        reschedule(grant, start)
        reschedule(grant, start + DAY, caller)
    reschedule(grant, start - 1, key, refusal="needs_operator")


tokens = {"OPERATOR_TOKENS": f"olga:{OPERATOR}", "GATEWAY_TOKENS": f"edge:{GATEWAY}"}
server = subprocess.Popen([os.environ["PROGRAM"]], env=os.environ | tokens, stdout=subprocess.PIPE)
try:
    assert server.stdout.readline(), "the server didn't start"
    hand_over_at_one_instant()
    book_around_everyone()
    reschedule_over_many_grants()
finally:
    server.kill()

print("The slowest of each call:")
for label, seconds in slowest.items():
    print(f"  {label}: {seconds * 1000:.0f} ms")
