// Giving a scheduled grant a new start.
import tasks
import server/scenarios { day, power_loss, set_disk_fault, start, wait }
import ../main { with_server }
import ./calls {
  approve, approved, ask, changes_since, clash_in, end_date_of, end_grant, exclude, gateway,
  holder_of, is_unchanged, lift, moment_at, move_from, new_partner, on_day, open_blocks, operator,
  path_of, refusal_in, reject, reschedule, set_clock, status_of, suggestion_of, version,
}
import ./setups { expect_overdue, grant_and_move, jump_to_start }

with scenarios

test "a grant that's put off goes by its new start, across a restart" {
  with_server(() => {
    acme = new_partner("acme")
    grant = approved(ask(acme, ["192.0.2.0/24"], starts_at: on_day(3)))
    set_clock(on_day(1))
    for _ in 0..2 {
      reply = reschedule(acme, grant, on_day(10))
      expect reply.status() == 200 and reply.text_at("status") == "scheduled"
      expect moment_at(reply, "starts_at") == on_day(10)
      expect reply.body
        == grant.body.replace(grant.text_at("starts_at"), reply.text_at("starts_at"))
    }

    power_loss()
    start([])
    for now in [on_day(3), on_day(10) - 1s] {
      set_clock(now)
      expect open_blocks().is_empty() and version() == "0"
    }

    set_clock(on_day(10))
    expect open_blocks() == ["192.0.2.0/24"] and status_of(grant) == "live"
    set_clock(on_day(17) - 1s)
    expect suggestion_of(grant) == ("too_early", [])
    set_clock(on_day(17))
    expect suggestion_of(grant) == ("no_traffic", [])
  })
}

test "the dates that a grant is put off from are free at once" {
  with_server(() => {
    (acme, bolt) = (new_partner("acme"), new_partner("bolt"))
    grant = approved(ask(acme, ["192.0.2.0/24"], starts_at: on_day(3)))
    expect reschedule(acme, grant, on_day(10)).status() == 200
    _ = approved(ask(bolt, ["192.0.2.0/24"], ends_at: on_day(10)))

    set_clock(on_day(9))
    before = version()
    expect holder_of("192.0.2.1") == "bolt"
    set_clock(on_day(10))
    expect holder_of("192.0.2.1") == "acme" and version() == before
  })
}

test "a start changes only before it has come, and to a time between now and the end" {
  with_server(() => {
    (acme, bolt) = (new_partner("acme"), new_partner("bolt"))
    grant = approved(ask(acme, ["192.0.2.0/24"], starts_at: on_day(3)))
    caller = if each(true, false) { acme } else { operator() }
    set_clock(on_day(1))
    for days in [1, 0, 90] {
      expect refusal_in(reschedule(caller, grant, on_day(days))) == (400, "bad_dates")
    }

    expect caller.post("{path_of(grant)}/reschedule", `{}`).status() == 400
    expect reschedule(bolt, grant, on_day(10)).status() == 404
    expect is_unchanged(grant)

    is_disk_full = each(false, true)
    if is_disk_full { set_disk_fault(:full) }
    jump_to_start(grant)
    expect refusal_in(reschedule(caller, grant, on_day(10))) == (409, "not_scheduled")
    if is_disk_full { expect_overdue(gateway().get("/allowlist")) }
    expect open_blocks() == ["192.0.2.0/24"]

    set_clock(on_day(1))
    expect refusal_in(reschedule(caller, grant, on_day(10))) == (409, "not_scheduled")
  })
}

test "only a scheduled grant is rescheduled, whatever the date" {
  with_server(() => {
    acme = new_partner("acme")
    grants = [
      ask(acme, ["192.0.2.1"], starts_at: on_day(3)),
      reject(ask(acme, ["192.0.2.2"], starts_at: on_day(3))),
      approved(ask(acme, ["192.0.2.3"])),
      approved(ask(acme, ["192.0.2.4"], ends_at: on_day(1))),
      end_grant(acme, approved(ask(acme, ["192.0.2.5"], starts_at: on_day(3)))),
    ]
    set_clock(on_day(1))
    wait(5s)
    expect grants.map(grant => status_of(grant))
      == ["pending", "rejected", "live", "expired", "ended"]

    starts_at = on_day(each(10, 95))
    for grant in grants {
      expect refusal_in(reschedule(acme, grant, starts_at)) == (409, "not_scheduled")
    }
  })
}

test "a rescheduling's reply is kept for an operator's retry, but not for a partner's" {
  with_server(() => {
    (acme, by_operator) = (new_partner("acme"), each(false, true))
    grant = approved(ask(acme, ["192.0.2.0/24"], starts_at: on_day(3)))
    retrying = (if by_operator { operator() } else { acme }).with_header("idempotency-key", "slip")
    first = reschedule(retrying, grant, on_day(10))
    expect first.status() == 200 and reschedule(retrying, grant, on_day(10)).body == first.body

    expect end_grant(acme, grant).status() == 200
    expect reschedule(retrying, grant, on_day(10)).status() == if by_operator { 200 } else { 409 }
  })
}

test "a move that's put off shortens the old grant only at its new start" {
  with_server(() => {
    acme = new_partner("acme")
    (held, move) = grant_and_move(acme)
    _ = approved(move)
    set_clock(on_day(2))
    expect reschedule(acme, move, on_day(11)).status() == 200

    set_clock(on_day(6))
    expect open_blocks() == ["192.0.2.0/24"] and is_unchanged(held)
    set_clock(on_day(11))
    expect open_blocks() == ["192.0.2.0/24", "198.51.100.0/24"] and end_date_of(held) == on_day(12)
    set_clock(on_day(12))
    expect open_blocks() == ["198.51.100.0/24"]
  })
}

test "a move that's put off past the old grant's end leaves a gap, and doesn't extend that grant" {
  with_server(() => {
    acme = new_partner("acme")
    held = approved(ask(acme, ["192.0.2.0/24"], ends_at: on_day(3)))
    move = ask(acme, ["198.51.100.0/24"], starts_at: on_day(2), replaces: move_from(held, day))
    expect reschedule(acme, approved(move), on_day(5)).status() == 200

    set_clock(on_day(2))
    expect open_blocks() == ["192.0.2.0/24"]
    set_clock(on_day(3))
    expect open_blocks().is_empty()
    set_clock(on_day(5))
    expect open_blocks() == ["198.51.100.0/24"]
    expect status_of(held) == "expired" and end_date_of(held) == on_day(3)
  })
}

test "a move isn't put off to when it's all cut out, while its old grant is live" {
  with_server(() => {
    acme = new_partner("acme")
    (held, asked) = grant_and_move(acme)
    move = approved(asked)
    expect exclude("acme", "198.51.100.0/24", starts_at: on_day(60)).status() == 201
    expect refusal_in(reschedule(acme, move, on_day(60))) == (409, "all_excluded")
    expect refusal_in(reschedule(acme, move, on_day(90))) == (400, "bad_dates")
    expect is_unchanged(move)
    expect reschedule(acme, move, on_day(11)).status() == 200

    // That goes for the start that it already has too, and for an earlier one.
    expect exclude("acme", "198.51.100.0/24").status() == 201
    expect refusal_in(reschedule(acme, move, on_day(each(11, 2)))) == (409, "all_excluded")
    expect end_grant(acme, held).status() == 200
    expect reschedule(acme, move, on_day(60)).status() == 200
  })
}

test "whatever fails as a move is put off at its start, it either starts then or does nothing" {
  with_server(() => {
    acme = new_partner("acme")
    (held, move) = grant_and_move(acme)
    _ = approved(move)
    (reply, list) = simulate(
      () => tasks.all(
        () => reschedule(acme, move, on_day(11)),
        () => {
          set_clock(on_day(4))
          gateway().get("/allowlist")
        },
      )
    )

    set_clock(on_day(6))
    wait(2m)
    is_put_off = status_of(move) == "scheduled"
    if reply.end is :status(200) { expect is_put_off }
    was_listed = list.end is :status(200) and list.contains("198.51.100.0")
    if reply.end is :status(409) or was_listed { expect not is_put_off }
    expect end_date_of(held) == on_day(if is_put_off { 90 } else { 5 })
    expect open_blocks() == [if is_put_off { "192.0.2.0/24" } else { "198.51.100.0/24" }]
  })
}

test "an operator brings a start forward" {
  with_server(() => {
    grant = approved(ask(new_partner("acme"), ["2001:db8::/48"], starts_at: on_day(10)))
    expect reschedule(operator(), grant, on_day(2)).status() == 200
    set_clock(on_day(2) - 1s)
    expect open_blocks().is_empty()
    wait(1s)
    expect changes_since("0") == (["2001:db8::/48"], [])
  })
}

test "an earlier start never runs into another partner's dates, and only an operator is told so" {
  with_server(() => {
    (acme, bolt) = (new_partner("acme"), new_partner("bolt"))
    grant = approved(ask(acme, ["192.0.2.0/24"], starts_at: on_day(10)))
    while_free = reschedule(acme, grant, on_day(2))
    expect refusal_in(while_free) == (409, "needs_operator")

    _ = approved(ask(bolt, ["192.0.2.0/25"], starts_at: on_day(4), ends_at: on_day(6)))
    expect reschedule(acme, grant, on_day(2)).body == while_free.body
    expect clash_in(reschedule(operator(), grant, on_day(2))) == ("192.0.2.0/25", "bolt", on_day(4))
    expect is_unchanged(grant)
    expect reschedule(operator(), grant, on_day(6)).status() == 200
  })
}

test "only an operator brings a start forward, even over dates that the partner already has" {
  with_server(() => {
    acme = new_partner("acme")
    _ = approved(ask(acme, ["192.0.2.0/24"], ends_at: on_day(5)))
    _ = approved(ask(acme, ["192.0.2.0/25"], starts_at: on_day(5), ends_at: on_day(10)))
    renewal = approved(ask(acme, ["192.0.2.0/24"], starts_at: on_day(10)))
    expect refusal_in(reschedule(acme, renewal, on_day(2))) == (409, "needs_operator")

    expect exclude("acme", "192.0.2.128/25", starts_at: on_day(5)).status() == 201
    expect refusal_in(reschedule(acme, renewal, on_day(2))) == (409, "needs_operator")
    expect reschedule(operator(), renewal, on_day(2)).status() == 200
    set_clock(on_day(2))
    expect open_blocks() == ["192.0.2.0/24"] and status_of(renewal) == "live"
  })
}

test "a partner can't bring forward a block that's cut out, so a lift opens nothing early" {
  with_server(() => {
    acme = new_partner("acme")
    grant = approved(ask(acme, ["192.0.2.0/24"], starts_at: on_day(30)))
    cut = exclude("acme", "192.0.2.0/24")
    expect refusal_in(reschedule(acme, grant, on_day(1))) == (409, "needs_operator")

    set_clock(on_day(2))
    expect lift("acme", cut).status() == 204
    expect open_blocks().is_empty() and version() == "0"
    expect refusal_in(reschedule(acme, grant, on_day(1))) == (400, "bad_dates")
    for days in [30, 40] { expect reschedule(acme, grant, on_day(days)).status() == 200 }
    expect refusal_in(reschedule(acme, grant, on_day(35))) == (409, "needs_operator")

    expect reschedule(operator(), grant, on_day(3)).status() == 200
    set_clock(on_day(3))
    expect open_blocks() == ["192.0.2.0/24"]
  })
}

test "a partner can't bring forward a renewal, so ending its current grant closes the block" {
  with_server(() => {
    acme = new_partner("acme")
    held = approved(ask(acme, ["192.0.2.0/24"], ends_at: on_day(30)))
    renewal = approved(ask(acme, ["192.0.2.0/24"], starts_at: on_day(30)))
    expect refusal_in(reschedule(acme, renewal, on_day(1))) == (409, "needs_operator")

    set_clock(on_day(2))
    expect end_grant(operator(), held).status() == 200
    expect open_blocks().is_empty()
    set_clock(on_day(30) - 1s)
    expect open_blocks().is_empty()
    set_clock(on_day(30))
    expect open_blocks() == ["192.0.2.0/24"]
  })
}

test "of a start that's brought forward and an approval for those dates at once, only one wins" {
  with_server(() => {
    grant = approved(ask(new_partner("acme"), ["10.0.0.0/8"], starts_at: on_day(10)))
    asked = ask(new_partner("bolt"), ["10.0.0.0/8"], ends_at: on_day(10))
    statuses = simulate(only: [], () => tasks.map_index(2, i => {
      (if i == 0 { reschedule(operator(), grant, on_day(1)) } else { approve(asked) }).status()
    }))

    expect statuses.sorted() == [200, 409]
    set_clock(on_day(1))
    expect holder_of("10.0.0.1") == if statuses[0] == 200 { "acme" } else { "bolt" }
  })
}
