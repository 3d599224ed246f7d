#!/usr/bin/env python3
"""Has three partners write all they can to a server with little memory. A fourth mustn't notice."""
import harness
from harness import add_partner, book, call, date, expect, on_day, report, server, try_to_ask


def long_addresses(count, net="eeee"):
    return [f"2001:db8:aaaa:bbbb:cccc:dddd:{net}:{0x1000 + 2 * number:x}" for number in range(count)]


def flood(partner, sizes):
    """Asks and withdraws, with a request of each size in turn, until it can't even ask."""
    key = add_partner(partner)
    for size in sizes:
        status, grant = try_to_ask(partner, long_addresses(size), token=key)
        if status != 201:
            return
        call("DELETE", f"/partners/{partner}/grants/{grant['id']}", token=key)


def keep_putting_off(partner, times):
    key = add_partner(partner)
    grant = book(partner, long_addresses(500, "ffff"), start=on_day(1), end=on_day(times), token=key)
    for done in range(times):
        expect(200, "POST", f"{grant}/reschedule", {"starts_at": date(on_day(1 + done // 10))}, key)


harness.sends_idempotency_keys = True
with server(STET_MEMORY="32M"):
    bystander = add_partner("bystander")
    keep_putting_off("slipping", 20_000)
    flood("large", [500] * 3_000)
    flood("small", [1] * 50_000)

    book("bystander", long_addresses(500), token=bystander)
    receipt = report(long_addresses(500))
    assert receipt == {"recorded": 500, "ignored": 0}, receipt
