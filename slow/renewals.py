#!/usr/bin/env python3
"""Renews very many blocks at one instant, and checks that callers don't put off the saving of it."""
import os
import random
import sys
import threading
import time
import uuid
from concurrent.futures import ThreadPoolExecutor
from contextlib import contextmanager
from ipaddress import IPv6Network

sys.path.insert(0, os.path.join(os.path.dirname(__file__), "../test"))
from harness import (
    GATEWAY, OPERATOR, add_partner, ask, book, call, cut, date, expect, on_day, server_ready_before,
    singles, sleep_until, whole_list,
)


@contextmanager
def repeating(make_call, callers):
    """Has each caller make the call, a second after each reply."""
    stop = threading.Event()

    def repeat():
        make_call()
        while not stop.wait(1):
            make_call()

    with ThreadPoolExecutor(callers or 1) as pool:
        runs = [pool.submit(repeat) for _ in range(callers)]
        try:
            yield
        finally:
            stop.set()
    for run in runs:
        run.result()


def unless_overdue(method, path, body=None, token=GATEWAY, status=200):
    """Returns the reply, or None for a 503."""
    got, reply = call(method, path, body, token)
    if (got, reply.get("error")) == (503, "expiry_overdue"):
        return None
    assert got == status, (method, path, got, reply)
    return reply


def wait_for_list(deadline):
    while not (listed := unless_overdue("GET", "/allowlist")):
        assert time.time() < deadline, "the list didn't come back in time"
    return listed


def book_singles(instant):
    """Books a renewal for 350 partners, of 1,000 addresses each. Returns the list."""
    held = {f"p{number}": singles(range(number * 1000, (number + 1) * 1000)) for number in range(350)}
    for partner, blocks in held.items():
        add_partner(partner)
        book(partner, blocks, end=instant)
    for partner, blocks in held.items():
        book(partner, blocks, start=instant)

    before = whole_list()
    assert len(before["blocks"]) == 350_000
    return before


def singles_with_reports(instant, before, callers, limit):
    sleep_until(instant)
    with repeating(lambda: unless_overdue("POST", "/traffic", {"addresses": ["10.0.0.0"]}), callers):
        assert wait_for_list(instant + limit) == before
        return time.time() - instant


def book_holes(instant):
    """Books a renewal for fifteen partners, whose exclusions break their blocks into 360,000."""
    rng = random.Random(1)
    for number in range(15):
        wide = [IPv6Network((0x2001_0000 + 2 * (number * 250 + at) << 96, 32)) for at in range(250)]
        add_partner(f"p{number}")
        for block in wide:
            cut(f"p{number}", str(block[rng.getrandbits(96)]))
        for dates in [{"end": instant}, {"start": instant}]:
            book(f"p{number}", [str(block) for block in wide], **dates)


def book_holes_and_an_expiry(instant):
    book_holes(instant)
    key = add_partner("acme")
    return key, book("acme", ["192.0.2.0/24"], end=instant + 1)


def holes_with_requests(instant, made, callers, limit):
    key, expired = made

    def request():
        ask("acme", ["203.0.113.1"], token=key)

    def read():
        record = unless_overdue("GET", expired, token=key)
        assert not record or record["status"] == "expired", record

    sleep_until(instant)
    with repeating(request, callers):
        sleep_until(instant + 1)
        with repeating(read, callers):
            blocks = wait_for_list(instant + limit)["blocks"]
            assert len(blocks) == 360_000 and "192.0.2.0/24" not in blocks
            return time.time() - instant


def book_holes_and_many_grants(instant):
    acme, bolt = add_partner("acme"), add_partner("bolt")
    for address in singles(range(1999)):
        book("acme", [address])
    booked = book("bolt", ["198.51.100.0/24"], start=on_day(30))
    book_holes(instant)
    book("acme", ["192.0.2.0/24"], end=instant)
    return acme, bolt, booked


def holes_with_a_crowd(instant, made, callers, limit):
    """Callers use every route that writes, are refused, and read. Only Acme has anything overdue."""
    acme, bolt, booked = made
    calls = [
        lambda: add_partner(uuid.uuid4().hex),
        lambda: expect(404, "DELETE", "/partners/bolt/keys/unknown"),
        lambda: expect(204, "DELETE", ask("bolt", ["203.0.113.1"], token=bolt), token=bolt),
        lambda: expect(409, "POST", f"{booked}/reject"),
        lambda: expect(200, "POST", f"{booked}/reschedule", {"starts_at": date(on_day(40))}, bolt),
        lambda: unless_overdue("DELETE", cut("bolt", "203.0.113.2"), None, OPERATOR, 204),
        lambda: unless_overdue("POST", f"{booked}/approve", None, OPERATOR, 409),
        lambda: unless_overdue("POST", "/partners/acme/grants/unknown/end", None, acme, 404),
        lambda: unless_overdue("POST", "/traffic", {"addresses": ["192.0.2.1"]}),
    ]

    def read():
        unless_overdue("GET", "/partners/acme/addresses", token=acme)

    sleep_until(instant - 2)
    with repeating(lambda: random.choice(calls)(), callers), repeating(read, callers):
        sleep_until(instant)
        wait_for_list(instant + limit)
        return time.time() - instant


def compare(set_up, renew, setup_seconds, callers):
    with server_ready_before(set_up, setup_seconds) as (instant, made):
        alone = renew(instant, made, 0, limit=300)
    with server_ready_before(set_up, setup_seconds) as (instant, made):
        busy = renew(instant, made, callers, limit=1.5 * alone + 2)
    print(f"{renew.__name__}: {alone:.1f} s alone, and {busy:.1f} s with callers")
    assert busy < 1.5 * alone + 2


compare(book_holes_and_an_expiry, holes_with_requests, setup_seconds=30, callers=1)

# Approving each of the 700 renewals searches all that's booked, about 150 s in all on four cores.
compare(book_singles, singles_with_reports, setup_seconds=240, callers=1)
compare(book_holes_and_many_grants, holes_with_a_crowd, setup_seconds=60, callers=300)
