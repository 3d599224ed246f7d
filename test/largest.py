#!/usr/bin/env python3
"""Runs the built server at its limits, and checks its lists against Python's ipaddress module."""
import random
import tempfile
import time
from ipaddress import IPv4Network, IPv6Network, collapse_addresses

from harness import GATEWAY, add_partner, book, cut, expect, print_slowest_calls, report, server, whole_list

rng = random.Random(1)


def check(ipv4, ipv6, earlier):
    """Checks the whole list, and that an earlier one becomes it by the changes since."""
    now = whole_list()
    expected = [str(block) for blocks in (ipv4, ipv6) for block in collapse_addresses(blocks)]
    assert now["blocks"] == expected
    changes = expect(200, "GET", f"/allowlist/changes?since={earlier['version']}", token=GATEWAY)
    assert set(changes["added"]) == set(expected) - set(earlier["blocks"])
    assert set(changes["removed"]) == set(earlier["blocks"]) - set(expected)
    return now


data = tempfile.TemporaryDirectory()
with server(DATA=data.name):
    empty = whole_list()

    # Twenty partners each fill their quota with blocks that overlap and touch.
    ipv4 = []
    for number in range(20):
        add_partner(f"p{number}")
        blocks = [
            IPv4Network((10 << 24 | number << 16 | rng.getrandbits(16), rng.randint(28, 32)), False)
            for _ in range(2000)
        ]
        book(f"p{number}", blocks)
        ipv4 += blocks
    full = check(ipv4, [], empty)

    # One partner has the most exclusions, each of which breaks an IPv6 /32 into 96 blocks.
    add_partner("holes")
    wide = [IPv6Network((0x2001_0000 + 2 * number << 96, 32)) for number in range(250)]
    ipv6, holes = [], []
    for block in wide:
        hole = IPv6Network(block[rng.getrandbits(96)])
        holes.append(hole)
        last_cut = cut("holes", hole)
        ipv6 += block.address_exclude(hole)
    broken = book("holes", wide)
    expect(204, "DELETE", last_cut)
    last_cut = cut("holes", holes[-1])
    largest = check(ipv4, ipv6, full)

    # The largest reports, until the partner is past its limit on addresses.
    for _ in range(22):
        addresses = [rng.choice(wide)[rng.getrandbits(96)] for _ in range(1000)]
        assert report(addresses) == {"recorded": 1000, "ignored": 0}

# That server was killed, and this one starts on its data.
with server(DATA=data.name) as process:
    assert whole_list() == largest

    # Another partner fills the holes, so each of its addresses is deep inside a listed block.
    add_partner("filler")
    filling = book("filler", holes)
    check(ipv4, wide, largest)
    assert report([hole[0] for hole in holes] * 4) == {"recorded": 1000, "ignored": 0}
    expect(200, "POST", f"{filling}/end")

    expect(200, "POST", f"{broken}/end")
    check(ipv4, [], largest)

    # A wide grant comes and goes around many single addresses, which leave a great many gaps.
    around = IPv6Network("2001:db8::/32")
    singles = [IPv6Network(around[rng.getrandbits(96)]) for _ in range(1999)]
    add_partner("singles")
    book("singles", singles)
    expect(200, "POST", book("singles", [around]) + "/end")
    check(ipv4, singles, largest)

    # The grant with the most blocks expires by the real clock.
    book("holes", wide, end=time.time() + 5)
    time.sleep(5)
    check(ipv4, singles, empty)

    # At its quota, that partner has everything cut out and given back, and renews each grant.
    expect(204, "DELETE", last_cut)
    held = [book("holes", wide * 2) for _ in range(4)]
    before = whole_list()
    expect(204, "DELETE", cut("holes", "2000::/3"))
    for path in held:
        book("holes", wide * 2, replaces=path)
    assert whole_list()["blocks"] == before["blocks"]

    process.terminate()
    assert process.wait(30) == 0, "the server didn't stop cleanly"

print(f"The largest list had {len(largest['blocks'])} blocks.")
print_slowest_calls()
