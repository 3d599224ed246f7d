#!/usr/bin/env python3
"""Has three partners write all they can to a server with little memory. A fourth mustn't notice.

PROGRAM is the server's path, and PORT a free port.
"""
import http.client
import json
import os
import subprocess
import uuid

OPERATOR, GATEWAY = "operator-token-for-tests", "gateway-token-for-tests"


def call(method, path, body=None, token=OPERATOR):
    """Returns the status and the reply. It sends an idempotency key, so a write's reply is stored."""
    connection = http.client.HTTPConnection("127.0.0.1", int(os.environ["PORT"]))
    headers = {
        "authorization": f"Bearer {token}",
        "content-type": "application/json",
        "idempotency-key": str(uuid.uuid4()),
    }
    connection.request(method, path, body and json.dumps(body), headers)
    reply = connection.getresponse()
    text = reply.read()
    connection.close()
    return reply.status, text and json.loads(text)


def new_partner(partner):
    call("POST", "/partners", {"id": partner})
    return call("POST", f"/partners/{partner}/keys")[1]["key"]


def ask(partner, key, count, net="eeee", **dates):
    blocks = [f"2001:db8:aaaa:bbbb:cccc:dddd:{net}:{0x1000 + 2 * number:x}" for number in range(count)]
    body = {"blocks": blocks, "ends_at": "9000-01-01T00:00:00Z", **dates}
    return call("POST", f"/partners/{partner}/grants", body, key)


def flood(partner, sizes):
    """Asks and withdraws, with a request of each size in turn, until it can't even ask."""
    key = new_partner(partner)
    for size in sizes:
        status, grant = ask(partner, key, size)
        if status != 201:
            return
        call("DELETE", f"/partners/{partner}/grants/{grant['id']}", token=key)


def keep_putting_off(partner, times):
    key = new_partner(partner)
    _, grant = ask(partner, key, 500, net="ffff", starts_at="3000-01-01T00:00:00Z")
    path = f"/partners/{partner}/grants/{grant['id']}"
    call("POST", f"{path}/approve")
    for done in range(times):
        body = {"starts_at": f"{3000 + done // 10}-01-01T00:00:00Z"}
        status, reply = call("POST", f"{path}/reschedule", body, key)
        assert status == 200, (done, status, reply)


settings = {
    "OPERATOR_TOKENS": f"olga:{OPERATOR}",
    "GATEWAY_TOKENS": f"edge:{GATEWAY}",
    "STET_MEMORY": "32M",
}
server = subprocess.Popen([os.environ["PROGRAM"]], env=os.environ | settings, stdout=subprocess.PIPE)
try:
    assert server.stdout.readline(), "the server didn't start"
    bystander = new_partner("bystander")
    keep_putting_off("slipping", 20_000)
    flood("large", [500] * 3_000)
    flood("small", [1] * 50_000)

    status, grant = ask("bystander", bystander, 500)
    assert status == 201, (status, grant)
    assert call("POST", f"/partners/bystander/grants/{grant['id']}/approve")[0] == 200
    addresses = [block.removesuffix("/128") for block in grant["blocks"]]
    receipt = call("POST", "/traffic", {"addresses": addresses}, GATEWAY)
    assert receipt == (200, {"recorded": 500, "ignored": 0}), receipt
finally:
    server.kill()
