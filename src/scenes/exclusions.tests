// Cutting a range out from a partner, and lifting that.
import server/scenarios
import ../main { with_server }
import ./calls {
  addresses_of, approved, ask, bad_field_in, end_grant, exclude, lift, new_partner, on_day,
  open_blocks, refusal_in, report, set_clock, suggestion_of,
}

with scenarios

test "a range that's cut out stays out of the partner's later grants, until it's lifted" {
  with_server(() => {
    acme = new_partner("acme")
    _ = approved(ask(acme, ["192.0.2.0/24"]))
    cut = exclude("acme", "192.0.2.64/26", reason: "acme sold it")
    _ = approved(ask(acme, ["192.0.2.0/25"]))
    expect open_blocks() == ["192.0.2.0/26", "192.0.2.128/25"]
    expect acme.get("/partners/acme/exclusions").text_at("exclusions.0.reason") == "acme sold it"

    expect lift("acme", cut, caller: acme).status() == 403
    expect lift("acme", cut).status() == 204
    expect lift("acme", cut).status() == 404
    expect open_blocks() == ["192.0.2.0/24"]
  })
}

test "an exclusion whose start has passed begins at once, whatever is booked" {
  with_server(() => {
    acme = new_partner("acme")
    _ = approved(ask(acme, ["192.0.2.0/24"], ends_at: on_day(2)))
    _ = approved(ask(acme, ["192.0.2.0/24"], starts_at: on_day(2)))
    expect exclude("acme", "192.0.2.0/25", starts_at: on_day(-1)).status() == 201
    for days in [-2, 2] {
      set_clock(on_day(days))
      expect open_blocks() == ["192.0.2.128/25"]
    }
  })
}

test "lifting an exclusion before its start cancels it, and restarts no grant's 7 days" {
  with_server(() => {
    (acme, bolt) = (new_partner("acme"), new_partner("bolt"))
    grant = approved(ask(acme, ["192.0.2.0/24"]))
    cut = exclude("acme", "192.0.2.128/25", starts_at: on_day(10))
    booked = approved(ask(bolt, ["192.0.2.128/25"], starts_at: on_day(10)))
    set_clock(on_day(1))
    _ = report(["192.0.2.10", "192.0.2.11"])

    set_clock(on_day(5))
    expect end_grant(bolt, booked).text_at("status") == "ended"
    expect lift("acme", cut).status() == 204
    set_clock(on_day(7) + 1m)
    expect suggestion_of(grant) == ("tighter", ["192.0.2.10/31"])
    set_clock(on_day(10))
    expect addresses_of(acme) == ["192.0.2.0/24"] and addresses_of(bolt).is_empty()
  })
}

test "a partner has at most 250 exclusions" {
  with_server(() => {
    _ = new_partner("acme")
    starts_at = each(none, some(on_day(1)))
    for host in 0..250 {
      expect exclude("acme", "192.0.2.{host}", starts_at).status() == 201
    }

    expect refusal_in(exclude("acme", "192.0.2.250")) == (409, "too_many_exclusions")
  })
}

test "an exclusion's reason has at most 500 characters, however many bytes they take" {
  with_server(() => {
    _ = new_partner("acme")
    expect exclude("acme", "192.0.2.0/24", reason: "é".repeat(500)).status() == 201
    expect bad_field_in(exclude("acme", "192.0.2.0/24", reason: "é".repeat(501))) == "reason"
  })
}
