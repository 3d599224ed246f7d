// Who may use each route, and that no partner can learn of another's records.
import server/access_test { Customer }
import server/request_search
import server/scenarios { Reply, TestClient, anonymous, day, move_clock, set_disk_fault }
import server/two_worlds
import ../main { with_server }
import ./calls {
  add_partner, approved, ask, end_grant, exclude, from_now, gateway, issue_key, lift, move_from,
  new_partner, on_day, operator, path_of, reject, report, reschedule, revoke_key, with_token,
  withdraw,
}
import ./setups { Start, book_start }

with scenarios

// Returns a block that's different for each of the access test's partners.
fn block_for(name: Str, number: Int) -> Text {
  "10.{name.bytes.sum(byte => Int(byte)) % 256}.{number}.0/24"
}

fn set_up_customer(name: Str) -> Customer {
  partner = new_partner(name)
  _ = ask(partner, [block_for(name, 0)], ends_at: from_now(day))
  grant = approved(ask(partner, [block_for(name, 1)], ends_at: from_now(day)))
  _ = ask(partner, [block_for(name, 3)], ends_at: on_day(7), replaces: move_from(grant, 1h))
  booked = approved(ask(partner, [block_for(name, 4)], starts_at: on_day(1)))
  _ = reschedule(partner, booked, on_day(1))
  expect exclude(name, block_for(name, 5), starts_at: on_day(1)).status() == 201
  address = block_for(name, 1).trim_suffix("/24")
  _ = operator().get("/addresses/{address}")
  _ = report([address])
  expect exclude(name, block_for(name, 2), reason: "{name} sold it").status() == 201
  _ = gateway().get("/allowlist/changes?since=0")
  spare = issue_key(name)
  revoke = operator().new_request("DELETE", "/partners/{name}/keys/{spare.text_at("id")}", "")
  Customer {
    people: [partner],
    staff: [operator(), gateway()],
    refused: [(gateway(), "/* except /allowlist/* /traffic /healthz")],
    staff_only: [
      "GET POST /partners",
      "POST DELETE /partners/:partner/keys/*",
      "POST DELETE /partners/:partner/exclusions/*",
      "/requests",
      "/traffic",
      "/allowlist/*",
      "/addresses/*",
      "/partners/:partner/grants/:id/approve",
      "/partners/:partner/grants/:id/reject",
    ],
    leavers: [(with_token(name, spare.text_at("key")), revoke)],
  }
}

// This finds each route by itself, and fails if one partner can see or change another's records.
test "each route keeps partners apart" {
  set_time_limit(5m)

  // Anyone may ask for any block, even one that another partner has, since ranges change hands.
  // The items of a list have no name, so they're the input "".
  asks_for_blocks = access_test.Exception.shared_input("POST /partners/:partner/grants", "")
  access_test.run(with_server, set_up_customer, [asks_for_blocks])
}

// This sends thousands of generated requests, and fails if one breaks a rule or gets a 500.
test "no sequence of requests breaks a rule" (seed: request_search.Seed) {
  request_search.run(with_server, seed, set_up_customer)
}

type Secret = request | grant | booking | rejection | ended_grant | exclusion | traffic | key

// Gives Acme a record that Bolt mustn't learn of. Its addresses are among those that Bolt asks for,
// or next to those that Bolt holds.
fn make_secret(acme: TestClient, secret: Secret, earlier: Reply) -> Reply {
  blocks: List<Text> = ["192.0.2.128/26", "2001:db8:1::/48"]
  match secret {
    :request => ask(acme, blocks)
    :grant => approved(ask(acme, blocks))
    :booking => approved(ask(acme, blocks, starts_at: on_day(30)))
    :rejection => reject(ask(acme, blocks))
    :ended_grant => end_grant(acme, earlier)
    :exclusion => exclude("acme", "192.0.2.0/24")
    :traffic => report(["192.0.2.65", "192.0.2.127"])
    :key => issue_key("acme")
  }
}

// Bolt's replies have to be the same, byte for byte, with and without each of Acme's records.
test "a partner can't tell what records another has, by a count, an order or a refusal" {
  set_time_limit(5m)
  secret = each(Secret.all)
  two_worlds.run(with_server, worlds => {
    (acme, bolt) = (new_partner("acme"), new_partner("bolt"))
    theirs = approved(ask(acme, ["192.0.2.64/26"]))
    ours = approved(ask(bolt, ["192.0.2.0/26", "2001:db8::/48"]))
    booked = ["192.0.2.64/26", "192.0.2.128/26"].map(block => {
      approved(ask(bolt, [block], starts_at: on_day(100), ends_at: on_day(120)))
    })

    expect exclude("bolt", "192.0.2.0/30").status() == 201
    _ = report(["192.0.2.9"])
    move_clock(day * 7)

    _ = worlds.secretly(
      owner: acme,
      outsiders: [bolt, anonymous()],
      () => make_secret(acme, secret, theirs),
    )

    _ = ask(bolt, ["192.0.2.0/24", "2001:db8::/32"])
    _ = ask(bolt, ["192.0.2.128/26"], replaces: move_from(ours, 1h))
    _ = ask(bolt, ["192.0.2.64/26"], replaces: move_from(theirs, 1h))
    for grant in booked {
      for starts_at in [on_day(110), on_day(7) + 1h] { _ = reschedule(bolt, grant, starts_at) }
    }

    worlds.also_get([
      "/partners/bolt/grants?limit=1",
      "{path_of(ours)}/suggestion",
      "{path_of(theirs)}/suggestion",
    ])
  })
}

// On a full disk no expiry gets saved, so any route that waits for one shows it. Both worlds have
// the same number of requests, since the library's `x-request-id` on a 5xx counts them.
test "no route tells a partner that another's grant has reached its end date" {
  set_time_limit(5m)
  two_worlds.run(with_server, worlds => {
    (acme, bolt) = (new_partner("acme"), new_partner("bolt"))
    (ours, waiting) =
      (approved(ask(bolt, ["192.0.2.0/26"])), ask(bolt, ["10.0.0.1"], ends_at: from_now(day)))
    _ = report(["192.0.2.1"])
    (cut, key) = (exclude("bolt", "192.0.2.0/30"), issue_key("bolt"))
    _ = worlds.secretly_either(
      owner: operator(),
      outsiders: [bolt],
      () => approved(ask(acme, ["192.0.2.64/26"], ends_at: from_now(day))),
      () => approved(ask(acme, ["192.0.2.64/26"])),
    )

    set_disk_fault(:full)
    move_clock(day * 7)
    _ = ask(bolt, ["192.0.2.0/24"])
    _ = reject(waiting, caller: bolt)
    _ = reschedule(bolt, waiting, on_day(10))
    _ = end_grant(bolt, ours)
    _ = withdraw(bolt, waiting)
    _ = lift("bolt", cut, caller: bolt)
    _ = revoke_key("bolt", key, caller: bolt)
  })
}

test "no route tells a partner that another's grant or exclusion has reached its start" {
  set_time_limit(5m)
  kind = each(Start.all)
  two_worlds.run(with_server, worlds => {
    (acme, bolt) = (new_partner("acme"), new_partner("bolt"))
    ours = approved(ask(bolt, ["10.0.0.0/24"]))
    booked = approved(ask(bolt, ["10.0.1.0/24"], starts_at: on_day(30)))
    _ = report(["10.0.0.1"])
    (cut, key) = (exclude("bolt", "10.0.0.0/30"), issue_key("bolt"))
    _ = worlds.secretly_either(
      owner: operator(),
      outsiders: [bolt],
      () => book_start(acme, kind, on_day(1)),
      () => book_start(acme, kind, on_day(80)),
    )

    set_disk_fault(:full)
    move_clock(day * 7)
    _ = ask(bolt, ["198.51.100.0/24"], starts_at: on_day(10))
    _ = ask(bolt, ["198.51.100.0/24"], replaces: move_from(ours, 1h))
    for days in [20, 40] { _ = reschedule(bolt, booked, on_day(days)) }
    _ = reject(booked, caller: bolt)
    _ = end_grant(bolt, booked)
    _ = withdraw(bolt, booked)
    _ = lift("bolt", cut, caller: bolt)
    _ = revoke_key("bolt", key, caller: bolt)
  })
}

// While the clock is behind, the store's own ids count up from the last one, whoever that was for.
test "a partner's ids don't count another's records, even while the clock is behind" {
  set_time_limit(5m)
  two_worlds.run(with_server, worlds => {
    (acme, bolt) = (new_partner("acme"), new_partner("bolt"))
    _ = approved(ask(bolt, ["192.0.2.0/26"]))
    _ = report(["192.0.2.1"])
    move_clock(-1h)
    _ = worlds.secretly(owner: acme, outsiders: [bolt], () => ask(acme, ["198.51.100.0/24"]))
    _ = reschedule(bolt, ask(bolt, ["192.0.2.0/24"]), on_day(1))
    expect exclude("bolt", "192.0.2.0/30").status() == 201
    _ = issue_key("bolt")
  })
}

test "a partner can't tell whether another exists" {
  set_time_limit(5m)
  two_worlds.run(with_server, worlds => {
    bolt = new_partner("bolt")
    _ = approved(ask(bolt, ["192.0.2.0/26"]))
    _ = report(["192.0.2.1"])
    _ = worlds.secretly(
      owner: operator(),
      outsiders: [bolt, anonymous()],
      () => add_partner(operator(), "acme"),
    )
    asked = ask(bolt, ["192.0.2.0/24"])
    for outsider in [bolt, anonymous()] {
      _ = reschedule(outsider, asked, on_day(1))
      _ = report(["192.0.2.1"], caller: outsider)
    }

    worlds.also_get(["/partners/acme", "/partners/acme/grants", "/partners/acme/addresses"])
  })
}
