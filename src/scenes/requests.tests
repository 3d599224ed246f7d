// Asking for a grant, and deciding on the request.
import tasks
import server/scenarios { Reply, day, kill, move_clock, start, wait }
import ../main { with_server }
import ./calls {
  addresses_of, approve, approved, ask, bad_field_in, changes_since, from_now, grants_at, holder_of,
  new_partner, on_day, open_blocks, operator, path_of, refusal_in, reject, status_of, withdraw,
}
import ./setups { hosts }

with scenarios

test "a request waits in the operators' queue until it's rejected or withdrawn" {
  with_server(() => {
    (acme, bolt) = (new_partner("acme"), new_partner("bolt"))
    (first, second) = (ask(bolt, ["192.0.2.0/24"]), ask(acme, ["2001:DB8::/48", "10.0.0.1"]))
    expect second.json_at("blocks") == `["2001:db8::/48","10.0.0.1/32"]`
    expect operator().get("/requests").text_at("grants.0.partner") == "bolt"

    for_bolt = `{"blocks":["10.0.0.0/8"],"ends_at":"2030-01-01T00:00:00Z"}`
    expect acme.post("/partners/bolt/grants", for_bolt).status() == 404
    expect reject(first, caller: bolt).status() == 403
    expect reject(first).text_at("status") == "rejected"
    expect refusal_in(withdraw(bolt, first)) == (409, "not_pending")
    expect bolt.get("/partners/bolt/grants").text_at("grants.0.decided_by") == "operator:olga"

    expect withdraw(acme, second).status() == 204
    expect acme.get(path_of(second)).status() == 404
    expect operator().get("/requests").int_at("grants.size") == 0
  })
}

test "requests keep their order when the clock is set back" {
  with_server(() => {
    (acme, bolt) = (new_partner("acme"), new_partner("bolt"))
    first = path_of(ask(acme, ["192.0.2.1"]))
    move_clock(-1h)
    (second, third) = (path_of(ask(bolt, ["192.0.2.2"])), path_of(ask(acme, ["192.0.2.3"])))
    expect grants_at("/requests").map(((path, _)) => path) == [first, second, third]
    expect grants_at("/partners/acme/grants").map(((path, _)) => path) == [third, first]
  })
}

test "a page's `next` holds its place when the request that came next is withdrawn" {
  with_server(() => {
    acme = new_partner("acme")
    asked = List.filled_by(5, host => ask(acme, ["192.0.2.{host}"]))
    (own, queue) = (acme.get("/partners/acme/grants?limit=2"), operator().get("/requests?limit=2"))
    expect numbers_on(own, asked) == [5, 4] and numbers_on(queue, asked) == [1, 2]

    expect withdraw(acme, asked[2]).status() == 204
    own_rest = acme.get("/partners/acme/grants?limit=2&from={own.text_at("next")}")
    queue_rest = operator().get("/requests?limit=2&from={queue.text_at("next")}")
    expect numbers_on(own_rest, asked) == [2, 1] and numbers_on(queue_rest, asked) == [4, 5]
    expect not own_rest.body.contains(`"next"`) and not queue_rest.body.contains(`"next"`)
  })
}

// Returns which of the requests a page shows, counting from 1.
fn numbers_on(page: Reply, asked: [Reply]) -> List<Int> {
  List.filled_by(page.int_at("grants.size"), at => {
    id = page.text_at("grants.{at}.id")
    1 + (asked.find_where(request => request.text_at("id") == id) else panic("nobody asked for it"))
  })
}

test "a page has 1 to 200 records" {
  with_server(() => {
    (reader, path) = each((new_partner("acme"), "/partners/acme/grants"), (operator(), "/requests"))
    for (limit, status) in [(0, 400), (1, 200), (200, 200), (201, 400)] {
      expect reader.get("{path}?limit={limit}").status() == status
    }
  })
}

test "a request needs well-formed blocks and an end date in the future" {
  with_server(() => {
    acme = new_partner("acme")
    expect bad_field_in(ask(acme, [])) == "blocks"
    expect bad_field_in(ask(acme, ["192.0.2.0/24", "192.0.2.1/24"])) == "blocks[1]"
    expect refusal_in(ask(acme, ["192.0.2.0/24"], ends_at: from_now(0s))) == (400, "already_ended")
    expect ask(acme, ["192.0.2.0/24"], ends_at: from_now(day * 365 * 7000)).status() == 201
  })
}

test "a request has at most 500 blocks" {
  with_server(() => {
    acme = new_partner("acme")
    expect bad_field_in(ask(acme, hosts(0, 501))) == "blocks"
    expect ask(acme, hosts(0, 500)).status() == 201
  })
}

test "a request has to start before it ends" {
  with_server(() => {
    (start, end) = each((90, 90), (91, 90), (-1, -1))
    refusal =
      ask(new_partner("acme"), ["192.0.2.0/24"], starts_at: on_day(start), ends_at: on_day(end))
    expect refusal_in(refusal) == (400, "bad_dates")
  })
}

test "approved blocks merge in the gateways' list, and pending ones stay out" {
  with_server(() => {
    (acme, bolt) = (new_partner("acme"), new_partner("bolt"))
    _ = approved(ask(acme, ["192.0.2.0/26", "2001:db8::/48"]))
    _ = approved(ask(acme, ["192.0.2.0/25"]))
    waiting = ask(bolt, ["192.0.2.128/25"])
    expect approve(waiting, caller: bolt).status() == 403
    expect open_blocks() == ["192.0.2.0/25", "2001:db8::/48"]

    expect approve(waiting).text_at("status") == "live"
    expect refusal_in(approve(waiting)) == (409, "not_pending")
    kill()
    start([])
    expect open_blocks() == ["192.0.2.0/24", "2001:db8::/48"]
    expect addresses_of(bolt) == ["192.0.2.128/25"]
    expect holder_of("192.0.2.127") == "acme"
    expect operator().get("/addresses/192.0.3.0").status() == 404
  })
}

test "a request can't be approved after its end date" {
  with_server(() => {
    late = ask(new_partner("acme"), ["192.0.2.0/24"], ends_at: from_now(1m))
    wait(1m)
    expect refusal_in(approve(late)) == (409, "already_ended")
  })
}

test "whatever fails, an acknowledged approval is kept, and the list and its versions agree" {
  with_server(() => {
    (acme, bolt) = (new_partner("acme"), new_partner("bolt"))
    asked = [ask(acme, ["10.0.0.0/25"]), ask(bolt, ["10.0.0.128/25"]), ask(bolt, ["10.0.0.7"])]
    replies = simulate(() => tasks.map_index(3, i => approve(asked[i])))

    is_live = asked.map(grant => status_of(grant) == "live")
    for i, reply in replies {
      if reply.end is :status(200) { expect is_live[i] }
    }

    expect not (is_live[0] and is_live[2])
    expected: List<Text> = match (is_live[0], is_live[1], is_live[2]) {
      (true, true, _) => ["10.0.0.0/24"]
      (true, false, _) => ["10.0.0.0/25"]
      (false, true, true) => ["10.0.0.7/32", "10.0.0.128/25"]
      (false, true, false) => ["10.0.0.128/25"]
      (false, false, true) => ["10.0.0.7/32"]
      (false, false, false) => []
    }

    expect open_blocks() == expected and changes_since("0") == (expected, [])
  })
}
