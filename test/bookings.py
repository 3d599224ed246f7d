#!/usr/bin/env python3
"""Books ahead at the limits on the built server, and reads the list without pause across a handover.

PAIRS is how many handovers happen at once.
"""
import os
import random
import time
from ipaddress import IPv6Network

from harness import (
    DAY, OPERATOR, add_partner, ask, book, cut, date, expect, print_slowest_calls, server, singles,
    whole_list,
)

PAIRS = int(os.environ.get("PAIRS", 10))
rng = random.Random(1)


def holder(address):
    return expect(200, "GET", f"/addresses/{address}")["partner"]


def hand_over_at_one_instant():
    """Partners at their quotas each hand everything to another, and one hands over 250 holes."""
    wide = [IPv6Network((0x2001_0000 + 2 * number << 96, 32)) for number in range(250)]
    holes = [block[rng.getrandbits(96)] for block in wide]
    now = int(time.time())
    instant = now + 20 + PAIRS * PAIRS // 100
    for partner in ["holes", "filler"]:
        add_partner(partner)
    book("holes", wide, start=now, end=now + DAY)
    cuts = [cut("holes", hole, start=instant) for hole in holes]
    book("filler", holes, start=instant, end=now + DAY)
    refusal = expect(409, "DELETE", cuts[-1], error="address_taken")
    assert (refusal["block"], refusal["from"]) == (f"{holes[-1]}/128", date(instant))

    for net in range(PAIRS):
        for partner, start, end in [(f"old{net}", now, instant), (f"new{net}", instant, now + DAY)]:
            add_partner(partner)
            book(partner, singles(range(2000), f"10.{net}.0.0"), start=start, end=end)

    before = whole_list()
    assert len(before["blocks"]) == PAIRS * 2000 + 250
    assert holder("10.0.0.0") == "old0" and holder(holes[0]) == "holes", "booking took too long"
    time.sleep(max(0, instant - 1 - time.time()))
    while time.time() < instant + 1:
        assert whole_list() == before
    assert whole_list() == before
    assert holder(f"10.{PAIRS - 1}.0.0") == f"new{PAIRS - 1}" and holder(holes[0]) == "filler"


def book_around_everyone():
    """A partner at its quota has a block around all of those, which is cut out from it."""
    now = int(time.time())
    add_partner("around")
    around = cut("around", "10.0.0.0/8", start=now + 60)
    for number in range(249):
        cut("around", f"10.{number}.0.0/17", start=now + 60)
    for at in range(0, 2000, 500):
        blocks = singles(range(at + 1, at + 500), "10.255.0.0") + ["10.0.0.0/8"]
        book("around", blocks, start=now + 60, end=now + DAY)
    expect(204, "DELETE", around)  # The other exclusions still cover everyone's addresses.

    add_partner("late")
    late = ask("late", ["0.0.0.0/0"], start=now + 30, end=now + DAY)
    refusal = expect(409, "POST", f"{late}/approve", error="address_taken")
    assert refusal["from"] == date(now + 30)


def reschedule_over_many_grants():
    """The largest grant moves back over 1,500 others and 250 exclusions."""
    start = int(time.time()) + DAY
    key = add_partner("slipping")
    blocks = [IPv6Network((0x3FFF << 112 | number << 64, 126)) for number in range(500)]
    for number, block in enumerate(blocks):
        if number < 250:
            cut("slipping", block[3], start=start)
        parts = [block[0], block[1], block[2] if number < 250 else f"{block[2]}/127"]
        for part in parts:
            book("slipping", [part], start=start - number, end=start + DAY + number)

    grant = book("slipping", blocks, start=start + DAY, end=start + 2 * DAY)

    def reschedule(status, new_start, token, error=None):
        expect(status, "POST", f"{grant}/reschedule", {"starts_at": date(new_start)}, token, error)

    for caller in [key, OPERATOR]:
        reschedule(409, start, key, error="needs_operator")
        reschedule(200, start, OPERATOR)
        reschedule(200, start + DAY, caller)
    reschedule(409, start - 1, key, error="needs_operator")


with server():
    hand_over_at_one_instant()
    book_around_everyone()
    reschedule_over_many_grants()
print_slowest_calls()
