#!/usr/bin/env python3
"""Makes a call just as 60,000 blocks pass between other partners, and one of Acme's grants expires."""
import os
import sys
import time
from types import SimpleNamespace

sys.path.insert(0, os.path.join(os.path.dirname(__file__), "../test"))
from harness import add_partner, book, cut, expect, report, server_ready_before, singles, sleep_until


def addresses():
    return expect(200, "GET", "/partners/acme/addresses")["blocks"]


def cut_out(acme):
    cut("acme", "198.51.100.0/25")
    assert addresses() == ["198.51.100.128/25"]


def end(acme):
    expect(200, "POST", f"{acme.grant}/end", token=acme.key)
    assert addresses() == []


def report_traffic(acme):
    receipt = report(["192.0.2.1", "198.51.100.1"])
    assert receipt == {"recorded": 1, "ignored": 1}, receipt


def book_handover(instant):
    for number in range(30):
        blocks = singles(range(number * 2000, (number + 1) * 2000))
        for partner, dates in [(f"old{number}", {"end": instant}), (f"new{number}", {"start": instant})]:
            add_partner(partner)
            book(partner, blocks, **dates)

    acme = SimpleNamespace(key=add_partner("acme"), grant=book("acme", ["198.51.100.0/24"]))
    book("acme", ["192.0.2.0/24"], end=instant)
    return acme


def at_a_handover(make_call):
    with server_ready_before(book_handover, seconds=10) as (instant, acme):
        sleep_until(instant)
        make_call(acme)
        print(f"{make_call.__name__}: {time.time() - instant:.1f} s")


for make_call in [cut_out, end, report_traffic]:
    at_a_handover(make_call)
