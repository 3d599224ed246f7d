// Clashes between partners, and how an address passes from one to another.
import tasks
import server/scenarios { wait }
import ../main { with_server }
import ./calls {
  addresses_of, approve, approved, ask, clash_in, end_grant, exclude, from_now, gateway, holder_of,
  lift, moment_at, new_partner, on_day, open_blocks, refusal_in, report, set_clock, status_of,
}

with scenarios

test "a grant isn't approved while another partner holds any of it" {
  with_server(() => {
    _ = approved(ask(new_partner("acme"), ["192.0.2.64/26"]))
    wanted = ask(new_partner("bolt"), ["198.51.100.0/24", "192.0.2.0/24"])
    refusal = approve(wanted)
    expect refusal_in(refusal) == (409, "address_taken")
    expect refusal.text_at("block") == "192.0.2.64/26" and refusal.text_at("held_by") == "acme"
    expect status_of(wanted) == "pending"
    expect open_blocks() == ["192.0.2.64/26"]
  })
}

test "a refusal names the earliest clash, and only addresses that its holder has" {
  with_server(() => {
    (acme, bolt, crux) = (new_partner("acme"), new_partner("bolt"), new_partner("crux"))
    _ = approved(ask(acme, ["192.0.2.0/25"], starts_at: on_day(7)))
    _ = approved(ask(crux, ["192.0.2.128/25"], starts_at: on_day(5)))
    asked = ask(bolt, ["192.0.2.0/24"])
    expect clash_in(approve(asked)) == ("192.0.2.128/25", "crux", on_day(5))

    set_clock(on_day(8))
    (block, holder, from) = clash_in(approve(asked))
    expect (block, holder) == ("192.0.2.0/25", "acme") and on_day(8) <= from < on_day(8) + 1s
  })
}

test "of two partners' overlapping requests that are approved at once, only one wins" {
  with_server(() => {
    asked = [ask(new_partner("acme"), ["10.0.0.0/8"]), ask(new_partner("bolt"), ["10.1.0.0/16"])]
    statuses = simulate(only: [], () => tasks.map_index(2, i => approve(asked[i]).status()))
    expect statuses.sorted() == [200, 409]
    expect open_blocks() == [if statuses[0] == 200 { "10.0.0.0/8" } else { "10.1.0.0/16" }]
  })
}

test "of two bookings for the same dates that are approved at once, only one wins" {
  with_server(() => {
    asked =
      ["acme", "bolt"].map(name => ask(new_partner(name), ["10.0.0.0/8"], starts_at: on_day(1)))
    statuses = simulate(only: [], () => tasks.map_index(2, i => approve(asked[i]).status()))
    expect statuses.sorted() == [200, 409]
    set_clock(on_day(1))
    expect holder_of("10.0.0.1") == if statuses[0] == 200 { "acme" } else { "bolt" }
  })
}

test "a range changes hands, and can't be given back while its new holder has it" {
  with_server(() => {
    (acme, bolt) = (new_partner("acme"), new_partner("bolt"))
    _ = approved(ask(acme, ["192.0.2.0/24"]))
    cut = exclude("acme", "192.0.2.128/25")
    _ = approved(ask(bolt, ["192.0.2.128/25"], ends_at: from_now(1m)))
    expect open_blocks() == ["192.0.2.0/24"]
    expect addresses_of(acme) == ["192.0.2.0/25"]
    expect bolt.get("/partners/acme/addresses").status() == 404
    expect lift("acme", cut).text_at("held_by") == "bolt"

    wait(1m)
    expect open_blocks() == ["192.0.2.0/25"]
    expect lift("acme", cut).status() == 204
  })
}

test "one partner's grant starts as another's ends, and no list is without the block" {
  with_server(() => {
    (acme, bolt) = (new_partner("acme"), new_partner("bolt"))
    _ = approved(ask(acme, ["192.0.2.0/24"], ends_at: on_day(10)))
    list = gateway().get("/allowlist").body
    expect clash_in(approve(ask(bolt, ["192.0.2.0/24"], starts_at: on_day(10) - 1s)))
      == ("192.0.2.0/24", "acme", on_day(10) - 1s)
    _ = approved(ask(bolt, ["192.0.2.0/24"], starts_at: on_day(10)))
    expect clash_in(approve(ask(acme, ["192.0.2.0/24"], ends_at: on_day(20))))
      == ("192.0.2.0/24", "bolt", on_day(10))

    set_clock(on_day(10) - 3s)
    wait(2_950ms)
    expect holder_of("192.0.2.1") == "acme"
    for _ in 0..100 {
      expect gateway().get("/allowlist").body == list
      wait(1ms)
    }

    expect holder_of("192.0.2.1") == "bolt" and gateway().get("/allowlist").body == list
  })
}

test "a range is handed over as it's cut out, and the list stays the same" {
  with_server(() => {
    (acme, bolt) = (new_partner("acme"), new_partner("bolt"))
    _ = approved(ask(acme, ["192.0.2.0/24"]))
    list = gateway().get("/allowlist").body
    cut = exclude("acme", "192.0.2.128/25", starts_at: on_day(10))
    expect moment_at(acme.get("/partners/acme/exclusions"), "exclusions.0.starts_at") == on_day(10)
    expect clash_in(approve(ask(bolt, ["192.0.2.128/25"], starts_at: on_day(10) - 1s))).1 == "acme"
    _ = approved(ask(bolt, ["192.0.2.128/25"], starts_at: on_day(10)))
    expect clash_in(lift("acme", cut)) == ("192.0.2.128/25", "bolt", on_day(10))

    set_clock(on_day(10) - 1s)
    expect addresses_of(acme) == ["192.0.2.0/24"] and addresses_of(bolt).is_empty()
    for days in [10, 5] {
      set_clock(on_day(days))
      expect addresses_of(acme) == ["192.0.2.0/25"] and addresses_of(bolt) == ["192.0.2.128/25"]
      expect gateway().get("/allowlist").body == list
    }
  })
}

test "whatever fails and whoever calls during a handover, the list and its version stay" {
  with_server(() => {
    (acme, bolt) = (new_partner("acme"), new_partner("bolt"))
    _ = approved(ask(acme, ["192.0.2.0/25"], ends_at: on_day(1)))
    _ = approved(ask(acme, ["192.0.2.128/25"]))
    expect exclude("acme", "192.0.2.128/25", starts_at: on_day(1)).status() == 201
    _ = approved(ask(bolt, ["192.0.2.0/24"], starts_at: on_day(1)))
    spare = approved(ask(acme, ["10.0.0.1"], starts_at: on_day(50)))
    list = gateway().get("/allowlist").body

    replies = simulate(() => {
      set_clock(on_day(1))
      tasks.map_index(4, i => match i {
        0 => end_grant(acme, spare)
        1 => report(["192.0.2.1"])
        else => gateway().get("/allowlist")
      })
    })

    for reply in replies[2..] {
      if reply.end is :status(200) { expect reply.body == list }
    }

    set_clock(on_day(2))
    wait(2m)
    expect gateway().get("/allowlist").body == list and addresses_of(bolt) == ["192.0.2.0/24"]
  })
}
