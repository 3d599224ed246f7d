// Reported traffic, and the suggestions that come from it.
import server/scenarios { checkpoint, day, kill, move_clock, start, wait }
import ../main { with_server }
import ./calls {
  approve, approved, ask, bad_field_in, end_grant, exclude, lift, move_from, new_partner,
  refusal_in, report, suggest, suggestion_of, texts_at,
}
import ./setups { hosts }

with scenarios

test "traffic from held addresses is kept for 30 days after it was last reported" {
  with_server(() => {
    _ = approved(ask(new_partner("acme"), ["192.0.2.0/24"]))
    receipt = report(["192.0.2.1", "::ffff:192.0.2.2", "192.0.2.3", "192.0.3.1", "::1"])
    expect receipt.int_at("recorded") == 3 and receipt.int_at("ignored") == 2
    expect report(["192.0.2"]).status() == 400

    move_clock(day * 29)
    _ = report(["192.0.2.2"])
    expect scenarios.stored_rows("sightings.rows").size == 3
    move_clock(day)
    wait(5s)
    expect scenarios.stored_rows("sightings.rows").size == 1
  })
}

test "a report has from none to 1,000 addresses" {
  with_server(() => {
    _ = new_partner("acme")
    expect bad_field_in(report(hosts(0, 1_001))) == "addresses"
    for count in [0, 1_000] {
      receipt = report(hosts(0, count))
      expect receipt.status() == 200
      expect receipt.int_at("recorded") == 0 and receipt.int_at("ignored") == count
    }
  })
}

test "a report made while the clock is behind doesn't cut short an earlier one's 30 days" {
  with_server(() => {
    acme = new_partner("acme")
    grant = approved(ask(acme, ["192.0.2.0/24"]))
    _ = report(["192.0.2.9"])
    move_clock(day * -25)
    _ = report(["192.0.2.9"])

    move_clock(day * (25 + 7))
    wait(5s)
    _ = report(["192.0.2.14"])
    expect texts_at(suggest(acme, grant), "blocks") == ["192.0.2.8/29"]
  })
}

test "traffic follows a partner to its next grant, but doesn't go with a range to its next holder" {
  with_server(() => {
    (acme, bolt) = (new_partner("acme"), new_partner("bolt"))
    first = approved(ask(acme, ["192.0.2.0/24"]))
    _ = report(["192.0.2.1", "192.0.2.200"])
    expect end_grant(acme, first).status() == 200
    ours = approved(ask(acme, ["192.0.2.1"]))
    theirs = approved(ask(bolt, ["192.0.2.128/25"]))

    move_clock(day * 7)
    expect refusal_in(suggest(acme, first)) == (409, "not_live")
    expect suggest(acme, ours).text_at("verdict") == "already_tight"
    expect suggest(bolt, theirs).text_at("verdict") == "no_traffic"
  })
}

test "after a week, a grant's traffic suggests tighter blocks" {
  with_server(() => {
    acme = new_partner("acme")
    grant = approved(ask(acme, ["192.0.2.0/24", "2001:db8::/48"]))
    _ = report(["192.0.2.9", "192.0.2.14", "192.0.2.200"])
    expect exclude("acme", "192.0.2.128/25").status() == 201
    expect suggest(acme, grant).text_at("verdict") == "too_early"

    move_clock(day * 7)
    _ = report(["2001:db8::1"])
    expect suggest(acme, grant).text_at("verdict") == "tighter"
    expect texts_at(suggest(acme, grant), "blocks") == ["192.0.2.8/29", "2001:db8::1/128"]

    move_clock(day * 23)
    wait(5s)
    expect texts_at(suggest(acme, grant), "blocks") == ["2001:db8::1/128"]
    move_clock(day * 7)
    wait(5s)
    expect suggest(acme, grant).text_at("verdict") == "no_traffic"
  })
}

test "a suggestion can be taken up, even with traffic from more subnets than a request has blocks" {
  with_server(() => {
    acme = new_partner("acme")
    grant = approved(ask(acme, ["10.0.0.0/8"]))
    used = List.filled_by(501, subnet => "10.{subnet / 256}.{subnet % 256}.1")
    _ = report(used)
    move_clock(day * 7)

    suggestion = suggest(acme, grant)
    expect suggestion.text_at("verdict") == "tighter"
    move = ask(acme, texts_at(suggestion, "blocks"), replaces: move_from(grant, 0s))
    expect move.status() == 201 and approve(move).status() == 200
    expect report(used).int_at("ignored") == 0
    expect report(["10.2.0.0"]).int_at("ignored") == 1
  })
}

test "a suggestion says so if exclusions break it into more blocks than a request may have" {
  with_server(() => {
    acme = new_partner("acme")
    grant = approved(ask(acme, ["2001:db8::/48"]))
    for host in 1..=10 {
      expect exclude("acme", "2001:db8::{host.hex(1)}000:0:0:1").status() == 201
    }

    _ = report(["2001:db8::1", "2001:db8::ffff:0:0:1"])
    move_clock(day * 7)

    suggestion = suggest(acme, grant)
    expect suggestion.text_at("verdict") == "too_many_blocks"
    expect suggestion.int_at("blocks.size") == 10 * 60 + 3  // the /64, less its exclusions
  })
}

test "a lift restarts the 7 days of just the grant that gets addresses back, across a restart" {
  with_server(() => {
    acme = new_partner("acme")
    regained = approved(ask(acme, ["192.0.2.0/24"]))
    other = approved(ask(acme, ["198.51.100.0/24"]))
    cut = exclude("acme", "192.0.2.128/25")
    _ = report(["192.0.2.10", "192.0.2.11", "198.51.100.7"])
    move_clock(day * 10)
    expect lift("acme", cut).status() == 204
    lifted_at = checkpoint().at

    kill()
    start([])
    expect suggestion_of(other) == ("tighter", ["198.51.100.7/32"])
    expect suggestion_of(regained) == ("too_early", [])

    move_clock(day * 7 - 1s - Duration.from_ms(checkpoint().at - lifted_at))
    expect suggestion_of(regained) == ("too_early", [])
    move_clock(1s)
    expect suggestion_of(regained) == ("tighter", ["192.0.2.10/31"])
  })
}

test "a lift that gives nothing back, or is refused, restarts nothing" {
  with_server(() => {
    grant = approved(ask(new_partner("acme"), ["192.0.2.0/24"]))
    (half, quarter) = (exclude("acme", "192.0.2.128/25"), exclude("acme", "192.0.2.192/26"))
    _ = report(["192.0.2.10", "192.0.2.11"])
    move_clock(day * 10)
    expect lift("acme", quarter).status() == 204
    expect suggestion_of(grant) == ("tighter", ["192.0.2.10/31"])

    _ = approved(ask(new_partner("bolt"), ["192.0.2.128/25"]))
    expect refusal_in(lift("acme", half)) == (409, "address_taken")
    expect suggestion_of(grant) == ("tighter", ["192.0.2.10/31"])
  })
}

test "a lift while the clock is behind doesn't cut short the 7 days of an approval or a lift" {
  with_server(() => {
    grant = approved(ask(new_partner("acme"), ["192.0.2.0/24"]))
    if each(false, true) {
      move_clock(day * 10)
      expect lift("acme", exclude("acme", "192.0.2.1")).status() == 204
    }

    move_clock(day * -5)
    expect lift("acme", exclude("acme", "192.0.2.2")).status() == 204
    move_clock(day * (5 + 6))
    expect suggestion_of(grant) == ("too_early", [])
    move_clock(day)
    expect suggestion_of(grant) == ("no_traffic", [])
  })
}

// Reports traffic from the 20,000 addresses from 10.0.0.0 to 10.0.78.31.
fn report_up_to_the_limit() {
  for batch in hosts(0, 20_000).chunks(1_000) {
    expect report(copy batch).int_at("recorded") == 1_000
  }
}

test "past the limit on traffic, a barely used grant isn't called tight" {
  set_time_limit(120s)
  with_server(() => {
    acme = new_partner("acme")
    wide = approved(ask(acme, ["10.0.0.0/8"]))
    single = approved(ask(acme, ["192.0.2.1"]))
    half_used = approved(ask(acme, ["198.51.100.0/24", "203.0.113.0/24"]))
    unused = approved(ask(acme, ["2001:db8::/48"]))
    move_clock(day * 8)
    report_up_to_the_limit()
    expect suggestion_of(wide)
      == (
        "tighter",
        ["10.0.0.0/18", "10.0.64.0/21", "10.0.72.0/22", "10.0.76.0/23", "10.0.78.0/27"],
      )

    _ = report(["10.0.78.32"])
    expect suggestion_of(wide) == ("too_much_traffic", ["10.0.0.0/8"])

    // The partner's other verdicts stay, even where the limit marked a block.
    _ = report(["192.0.2.1", "198.51.100.7"])
    expect suggestion_of(single) == ("already_tight", ["192.0.2.1/32"])
    expect suggestion_of(half_used) == ("tighter", ["198.51.100.0/24"])
    expect suggestion_of(unused) == ("no_traffic", [])
  })
}

test "a block that the limit marked counts against a grant only while they share an open address" {
  set_time_limit(120s)
  with_server(() => {
    acme = new_partner("acme")
    _ = approved(ask(acme, ["10.0.0.0/8"]))
    grant = approved(ask(acme, ["10.9.9.9", "192.0.2.1"]))
    move_clock(day * 8)
    report_up_to_the_limit()
    _ = report(["10.0.78.32", "192.0.2.1"])
    expect suggestion_of(grant) == ("too_much_traffic", ["10.9.9.9/32", "192.0.2.1/32"])

    expect exclude("acme", "10.9.9.9").status() == 201
    expect suggestion_of(grant) == ("already_tight", ["192.0.2.1/32"])
  })
}
