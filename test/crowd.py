#!/usr/bin/env python3
"""Looks for clashes among 300 partners at their quotas, which hold 10.0.0.0/8 until day 30."""
import time

from harness import add_partner, ask, book, date, expect, on_day, server, singles, whole_list


def timed(status, method, path, body=None):
    began = time.monotonic()
    reply = expect(status, method, path, body)
    print(f"{method} {path}: {status} in {time.monotonic() - began:.2f} s")
    return reply


def expect_clash_on_day_29(method, path, body=None):
    refusal = timed(409, method, path, body)
    assert (refusal["error"], refusal["from"]) == ("address_taken", date(on_day(29))), refusal


def approve_around_everyone():
    add_partner("acme")
    book("acme", singles(range(1996), "11.0.0.0"))
    version = whole_list()["version"]
    grant = ask("acme", ["10.0.0.0/8"], on_day(30))
    assert timed(200, "POST", f"{grant}/approve")["status"] == "scheduled"
    assert whole_list()["version"] == version
    expect(200, "POST", f"{grant}/end")
    expect_clash_on_day_29("POST", ask("acme", ["10.0.0.0/8"], on_day(29)) + "/approve")


with server():
    for number in range(300):
        add_partner(f"p{number}")
        book(f"p{number}", singles(range(number, 600_000, 300)), end=on_day(30))
    approve_around_everyone()
