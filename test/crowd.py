#!/usr/bin/env python3
"""Looks for clashes among 300 partners at their quotas, which hold 10.0.0.0/8 until day 30."""
import time

from harness import add_partner, ask, book, cut, date, expect, on_day, server, singles, whole_list


def timed(status, method, path, body=None):
    began = time.monotonic()
    reply = expect(status, method, path, body)
    print(f"{method} {path}: {status} in {time.monotonic() - began:.2f} s")
    return reply


def expect_clash_on_day_29(method, path, body=None):
    refusal = timed(409, method, path, body)
    assert (refusal["error"], refusal["from"]) == ("address_taken", date(on_day(29))), refusal


def approve_around_everyone():
    add_partner("acme")
    book("acme", singles(range(1996), "11.0.0.0"))
    version = whole_list()["version"]
    grant = ask("acme", ["10.0.0.0/8"], start=on_day(30))
    assert timed(200, "POST", f"{grant}/approve")["status"] == "scheduled"
    assert whole_list()["version"] == version
    expect(200, "POST", f"{grant}/end")
    expect_clash_on_day_29("POST", ask("acme", ["10.0.0.0/8"], start=on_day(29)) + "/approve")


def search_by_each_route(partner, blocks):
    """An approval, a rescheduling and a lift each answer by the dates, whatever the blocks are."""
    add_partner(partner)
    book(partner, blocks, start=on_day(30))
    grant = ask(partner, ["10.0.0.0/8"], start=on_day(31))
    timed(200, "POST", f"{grant}/approve")
    timed(200, "POST", f"{grant}/reschedule", {"starts_at": date(on_day(30))})
    expect_clash_on_day_29("POST", f"{grant}/reschedule", {"starts_at": date(on_day(29))})
    timed(204, "DELETE", cut(partner, "10.0.0.0/8"))

    everything = cut(partner, "0.0.0.0/0")
    timed(200, "POST", f"{grant}/reschedule", {"starts_at": date(on_day(29))})
    expect_clash_on_day_29("DELETE", everything)


with server():
    for number in range(300):
        add_partner(f"p{number}")
        book(f"p{number}", singles(range(number, 600_000, 300)), end=on_day(30))
    approve_around_everyone()
    search_by_each_route("between", singles(range(0, 599_700, 300), "10.0.0.1"))
    search_by_each_route("repeated", [f"10.0.0.0/{8 + number % 4}" for number in range(1999)])
