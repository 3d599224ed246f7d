// Moves to new servers, which start at their approval or are booked ahead.
import server/scenarios { day, kill, start, wait }
import ../main { with_server }
import ./calls {
  approve, approved, ask, clash_in, end_date_of, end_grant, exclude, from_now, lift, move_from,
  new_partner, on_day, open_blocks, path_of, refusal_in, set_clock, status_of, version,
}
import ./setups { grant_and_move }

with scenarios

test "in a move, both grants are open for the overlap, which starts at the approval" {
  with_server(() => {
    acme = new_partner("acme")
    held = approved(ask(acme, ["192.0.2.0/24"]))
    move = ask(acme, ["198.51.100.0/24"], replaces: move_from(held, 1m))
    wait(2m)
    expect open_blocks() == ["192.0.2.0/24"]

    expect approve(move).status() == 200
    wait(59s)
    expect open_blocks() == ["192.0.2.0/24", "198.51.100.0/24"]
    wait(1s)
    expect open_blocks() == ["198.51.100.0/24"]
  })
}

test "a move with no overlap keeps the addresses that both grants have" {
  with_server(() => {
    acme = new_partner("acme")
    held = approved(ask(acme, ["192.0.2.0/24"]))
    move = ask(acme, ["192.0.2.0/28"], replaces: move_from(held, 0s))
    expect approve(move).status() == 200
    expect open_blocks() == ["192.0.2.0/28"]
  })
}

test "a long overlap doesn't extend the old grant, or bring it back" {
  with_server(() => {
    acme = new_partner("acme")
    grant = approved(ask(acme, ["192.0.2.0/24"], ends_at: from_now(1m)))
    (early, late) = (
      ask(acme, ["10.0.0.1"], replaces: move_from(grant, day * 365_000)),
      ask(acme, ["10.0.0.2"], replaces: move_from(grant, day)),
    )
    expect approve(early).status() == 200
    wait(1m)
    expect approve(late).status() == 200
    expect open_blocks() == ["10.0.0.1/32", "10.0.0.2/32"]
  })
}

test "a move replaces a live grant of the partner's own, and only once it's approved" {
  with_server(() => {
    (acme, bolt) = (new_partner("acme"), new_partner("bolt"))
    (ours, theirs) = (approved(ask(acme, ["192.0.2.0/24"])), approved(ask(bolt, ["10.0.0.0/8"])))
    expect ask(acme, ["192.0.3.0/24"], replaces: move_from(theirs, 0s)).status() == 404
    expect ask(acme, ["192.0.3.0/24"], replaces: move_from(ours, -1s)).status() == 400
    expect refusal_in(ask(acme, ["192.0.3.0/24"], replaces: move_from(ask(acme, ["10.0.0.1"]), 0s)))
      == (409, "not_live")

    expect refusal_in(approve(ask(acme, ["10.0.0.0/24"], replaces: move_from(ours, 0s))))
      == (409, "address_taken")
    expect open_blocks() == ["10.0.0.0/8", "192.0.2.0/24"]
  })
}

test "a move isn't approved until some of its addresses are no longer cut out" {
  with_server(() => {
    acme = new_partner("acme")
    grant = approved(ask(acme, ["192.0.2.0/24"]))
    (_, upper) = (exclude("acme", "198.51.100.0/25"), exclude("acme", "198.51.100.128/25"))
    before = version()
    move = ask(acme, ["198.51.100.0/24"], replaces: move_from(grant, 0s))
    expect move.status() == 201

    expect refusal_in(approve(move)) == (409, "all_excluded")
    expect acme.get(path_of(move)).text_at("status") == "pending"
    expect acme.get(path_of(grant)).text_at("ends_at") == grant.text_at("ends_at")
    expect open_blocks() == ["192.0.2.0/24"] and version() == before

    expect lift("acme", upper).status() == 204
    expect approve(move).status() == 200
    expect open_blocks() == ["198.51.100.128/25"]
  })
}

test "addresses that were all cut out are approved if they replace no live grant" {
  with_server(() => {
    acme = new_partner("acme")
    grant = approved(ask(acme, ["192.0.2.0/24"]))
    move = ask(acme, ["198.51.100.0/24"], replaces: move_from(grant, each(1h, day * 365)))
    expect exclude("acme", "198.51.100.0/24").status() == 201
    expect refusal_in(approve(move)) == (409, "all_excluded")

    _ = approved(ask(acme, ["198.51.100.0/24"]))
    expect open_blocks() == ["192.0.2.0/24"]

    expect end_grant(acme, grant).status() == 200
    expect approve(move).status() == 200
    expect open_blocks().is_empty()
  })
}

test "a booked move's overlap begins at its start, and the old grant's dates stand until then" {
  with_server(() => {
    (held, move) = grant_and_move(new_partner("acme"))
    expect approved(move).text_at("status") == "scheduled" and end_date_of(held) == on_day(90)
    asked = ask(new_partner("bolt"), ["192.0.2.0/24"], starts_at: on_day(6))
    expect clash_in(approve(asked)) == ("192.0.2.0/24", "acme", on_day(6))

    set_clock(on_day(4))
    expect open_blocks() == ["192.0.2.0/24", "198.51.100.0/24"] and end_date_of(held) == on_day(5)
    _ = approved(asked)
    set_clock(on_day(5))
    expect open_blocks() == ["198.51.100.0/24"]
    set_clock(on_day(6))
    expect open_blocks() == ["192.0.2.0/24", "198.51.100.0/24"]
  })
}

test "a move closes the grant that it names, and not a renewal that's booked after it" {
  with_server(() => {
    acme = new_partner("acme")
    held = approved(ask(acme, ["192.0.2.0/24"], ends_at: on_day(6)))
    _ = approved(ask(acme, ["192.0.2.0/24"], starts_at: on_day(6)))
    move = ask(acme, ["198.51.100.0/24"], starts_at: on_day(2), replaces: move_from(held, day))
    _ = approved(move)

    set_clock(on_day(2))
    expect open_blocks() == ["192.0.2.0/24", "198.51.100.0/24"]
    set_clock(on_day(3))
    expect open_blocks() == ["198.51.100.0/24"]
    set_clock(on_day(6))
    expect open_blocks() == ["192.0.2.0/24", "198.51.100.0/24"]
  })
}

test "a booked move that's ended, or all cut out by its start, leaves the old grant as it was" {
  with_server(() => {
    acme = new_partner("acme")
    (held, move) = grant_and_move(acme)
    _ = approved(move)
    set_clock(on_day(2))
    is_ended = each(true, false)
    if is_ended {
      expect end_grant(acme, move).status() == 200
    } else {
      expect exclude("acme", "198.51.100.0/24").status() == 201
    }

    for days in [4, 6] {
      set_clock(on_day(days))
      expect open_blocks() == ["192.0.2.0/24"] and end_date_of(held) == on_day(90)
      expect status_of(move) == if is_ended { "ended" } else { "live" }
    }
  })
}

test "a move's approval goes by the exclusions that will be in force at its start" {
  with_server(() => {
    (_, move) = grant_and_move(new_partner("acme"))
    cut = exclude("acme", "198.51.100.0/24", starts_at: on_day(4))
    expect refusal_in(approve(move)) == (409, "all_excluded")

    expect lift("acme", cut).status() == 204
    expect exclude("acme", "198.51.100.0/24", starts_at: on_day(4) + 1ms).status() == 201
    _ = approved(move)
  })
}

test "a move that starts while the service is stopped goes by its own start" {
  with_server(() => {
    (held, move) = grant_and_move(new_partner("acme"))
    _ = approved(move)
    (cut_at, ends_at) = each((on_day(4), on_day(90)), (on_day(4) + 1ms, on_day(5)))
    expect exclude("acme", "198.51.100.0/24", starts_at: cut_at).status() == 201

    kill()
    now = on_day(each(4, 6, 100)) + 1h
    set_clock(now)
    start([])
    expect open_blocks().has("192.0.2.0/24") == (now < ends_at) and end_date_of(held) == ends_at
    expect status_of(move) == if now < on_day(90) { "live" } else { "expired" }
  })
}
