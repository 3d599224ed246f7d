// How a grant starts, expires or is ended.
import server/scenarios { checkpoint, day, kill, move_clock, set_disk_fault, start, wait }
import ../main { with_server }
import ./calls {
  approve, approved, ask, changes_since, clash_in, end_grant, from_now, gateway, holder_of,
  moment_at, new_partner, on_day, open_blocks, operator, path_of, refusal_in, report, set_clock,
  status_of, suggestion_of, texts_at, version,
}
import ./setups { expect_overdue }

with scenarios

test "a grant that's approved before its start opens nothing until then, and stays open after" {
  with_server(() => {
    acme = new_partner("acme")
    grant = approved(ask(acme, ["192.0.2.0/24"], starts_at: on_day(3)))
    expect grant.text_at("status") == "scheduled" and moment_at(grant, "starts_at") == on_day(3)

    set_clock(on_day(3) - 1s)
    expect open_blocks().is_empty() and version() == "0"
    expect operator().get("/addresses/192.0.2.1").status() == 404
    expect report(["192.0.2.1"]).int_at("ignored") == 1

    set_clock(on_day(3))
    expect changes_since("0") == (["192.0.2.0/24"], []) and status_of(grant) == "live"
    set_clock(on_day(10) - 1s)
    expect suggestion_of(grant) == ("too_early", [])
    set_clock(on_day(10))
    expect suggestion_of(grant) == ("no_traffic", [])

    set_clock(on_day(2))
    wait(5s)
    expect status_of(grant) == "live" and open_blocks() == ["192.0.2.0/24"]
    early = ask(new_partner("bolt"), ["192.0.2.1"], ends_at: on_day(2) + 1h)
    expect clash_in(approve(early)).1 == "acme"
  })
}

test "a grant whose start has passed begins at its approval, and so do its 7 days" {
  with_server(() => {
    asked = ask(new_partner("acme"), ["192.0.2.0/24"], starts_at: on_day(each(-30, 1)))
    set_clock(on_day(5))
    expect open_blocks().is_empty()
    grant = approved(asked)
    expect grant.text_at("status") == "live" and open_blocks() == ["192.0.2.0/24"]
    set_clock(on_day(12) - 1s)
    expect suggestion_of(grant) == ("too_early", [])
  })
}

test "when a grant expires, the addresses of another live grant stay open" {
  with_server(() => {
    acme = new_partner("acme")
    wide = approved(ask(acme, ["192.0.2.0/24"], ends_at: from_now(1m)))
    _ = approved(ask(acme, ["192.0.2.64/26"], ends_at: from_now(2m)))
    wait(59s)
    expect open_blocks() == ["192.0.2.0/24"]

    wait(1s)
    expect open_blocks() == ["192.0.2.64/26"]
    expect acme.get(path_of(wide)).text_at("status") == "expired"
    _ = approved(ask(new_partner("bolt"), ["192.0.2.0/26"]))

    wait(1m)
    expect open_blocks() == ["192.0.2.0/26"]
  })
}

test "an end date with a fraction of a millisecond is kept too" {
  with_server(() => {
    body = `{"blocks":["192.0.2.0/24"],"ends_at":"2027-03-01T09:01:00.000500Z"}`
    expect approve(new_partner("acme").post("/partners/acme/grants", body)).status() == 200
    since = checkpoint()
    wait(1m)
    expect open_blocks().is_empty() and not since.was_logged("error")
  })
}

test "a partner or an operator ends a grant early" {
  with_server(() => {
    acme = new_partner("acme")
    (wide, narrow) = (approved(ask(acme, ["192.0.2.0/24"])), approved(ask(acme, ["192.0.2.7"])))
    expect end_grant(acme, wide).text_at("status") == "ended"
    expect refusal_in(end_grant(acme, wide)) == (409, "not_live")
    expect open_blocks() == ["192.0.2.7/32"]

    expect end_grant(operator(), narrow).status() == 200
    expect open_blocks().is_empty()
  })
}

test "a grant that ran out while the server was down is never served, even if the clock goes back" {
  with_server(() => {
    _ = approved(ask(new_partner("acme"), ["192.0.2.0/24"], ends_at: from_now(day)))
    kill()
    move_clock(day)
    start([])
    expect open_blocks().is_empty()

    move_clock(-12h)
    expect open_blocks().is_empty()
  })
}

test "what fell due while the service was stopped ends up as if it had been running" {
  with_server(() => {
    (acme, bolt, crux) = (new_partner("acme"), new_partner("bolt"), new_partner("crux"))
    over = [
      approved(ask(acme, ["192.0.2.0/24"], ends_at: on_day(2))),
      approved(ask(bolt, ["192.0.2.0/24"], starts_at: on_day(2), ends_at: on_day(4))),
      approved(ask(acme, ["198.51.100.0/24"], starts_at: on_day(1), ends_at: on_day(3))),
    ]
    _ = approved(ask(crux, ["192.0.2.0/24"], starts_at: on_day(4)))

    kill()
    set_clock(on_day(5))
    is_disk_full = each(false, true)
    if is_disk_full { set_disk_fault(:full) }
    start([])
    if is_disk_full { expect_overdue(gateway().get("/allowlist")) }

    expect open_blocks() == ["192.0.2.0/24"] and holder_of("192.0.2.1") == "crux"
    expect over.all(grant => status_of(grant) == "expired")
  })
}

test "whatever fails during an expiry, no gateway is sent the expired addresses" {
  with_server(() => {
    acme = new_partner("acme")
    _ = approved(ask(acme, ["192.0.2.0/24"], ends_at: from_now(1h)))
    _ = approved(ask(acme, ["192.0.2.7"]))
    before = version()

    // If the clock jumps back before the server reads it, then to the server the end date hasn't
    // come.
    reply = simulate(except: [:clock_jump], () => {
      move_clock(1h)
      gateway().get("/allowlist")
    })

    if reply.end is :status(200) { expect texts_at(reply, "blocks") == ["192.0.2.7/32"] }
    wait(2m)
    expect changes_since(before) == (["192.0.2.7/32"], ["192.0.2.0/24"])
  })
}
