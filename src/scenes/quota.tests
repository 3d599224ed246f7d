// The limit on a partner's blocks.
import tasks
import server/scenarios { Reply, TestClient, becomes_true, day, move_clock, wait }
import ../main { with_server }
import ./calls {
  approve, approved, ask, end_grant, is_saved_as, move_from, new_partner, on_day, path_of,
  refusal_in, suggest, withdraw,
}
import ./setups { Bulk, hosts }

with scenarios

// Gives the partner a live grant with each of these numbers of blocks.
fn grants_of_sizes(partner: TestClient, sizes: [Int]) -> List<Reply> {
  List.filled_by(sizes.size, net => approved(ask(partner, hosts(net, sizes[net]))))
}

fn is_over_quota(reply: Reply) -> Bool { refusal_in(reply) == (409, "too_many_blocks") }

test "a partner has at most 2,000 blocks that are pending, scheduled or live" {
  with_server(() => {
    acme = new_partner("acme")
    asked = List.filled_by(4, _ => ask(acme, List.filled(500, "192.0.2.0/24")))
    expect is_over_quota(ask(acme, ["192.0.2.0/24"]))
    expect ask(new_partner("bolt"), ["192.0.2.0/24"]).status() == 201
    expect withdraw(acme, asked[3]).status() == 204
    expect ask(acme, ["192.0.2.0/24"]).status() == 201
  })
}

test "a scheduled grant counts toward the quota, and can be ended but not used or withdrawn" {
  with_server(() => {
    acme = new_partner("acme")
    booked = List.filled_by(4, net => approved(ask(acme, hosts(net, 500), starts_at: on_day(3))))

    expect is_over_quota(ask(acme, ["192.0.2.1"]))
    refusals = [
      suggest(acme, booked[0]),
      ask(acme, ["192.0.2.1"], replaces: move_from(booked[0], 0s)),
      withdraw(acme, booked[0]),
    ]
    expect refusals.map(refusal_in) == [(409, "not_live"), (409, "not_live"), (409, "not_pending")]

    expect end_grant(acme, booked[0]).text_at("status") == "ended"
    expect ask(acme, ["192.0.2.1"]).status() == 201
    _ = approved(ask(new_partner("bolt"), ["10.0.0.0/16"]))
  })
}

test "a partner at its quota renews its grants by moves, one at a time" {
  with_server(() => {
    acme = new_partner("acme")
    held = grants_of_sizes(acme, [500, 500, 500, 500])
    renewal = ask(acme, hosts(0, 500), replaces: move_from(held[0], 0s))
    expect renewal.status() == 201
    expect is_over_quota(ask(acme, ["192.0.2.1"]))
    expect is_over_quota(ask(acme, ["192.0.2.1"], replaces: move_from(held[1], 0s)))
    expect is_over_quota(ask(acme, ["192.0.2.1"], replaces: move_from(held[0], 0s)))

    expect approve(renewal).status() == 200
    expect becomes_true(5s, () => acme.get(path_of(held[0])).text_at("status") == "expired")
    expect ask(acme, hosts(1, 500), replaces: move_from(held[1], 0s)).status() == 201
  })
}

test "at the quota, a move has no more blocks than the grant that it replaces" {
  with_server(() => {
    acme = new_partner("acme")
    held = grants_of_sizes(acme, [500, 500, 500, 499, 1])
    expect is_over_quota(ask(acme, hosts(9, 2), replaces: move_from(held[4], 0s)))
    expect ask(acme, hosts(9, 1), replaces: move_from(held[4], 0s)).status() == 201
  })
}

test "a grant whose overlap has just ended isn't in the way of the partner's next move" {
  with_server(() => {
    acme = new_partner("acme")
    held = grants_of_sizes(acme, [500, 500, 500, 500])
    expect approve(ask(acme, hosts(0, 500), replaces: move_from(held[0], 1h))).status() == 200
    wait(1s)
    move_clock(1h)
    expect is_saved_as(held[0], "live")  // The expiry isn't saved yet.
    expect ask(acme, hosts(1, 500), replaces: move_from(held[1], 1h)).status() == 201
  })
}

// `replaces` picks one of the live grants.
data Attempt { bulk: Bulk, replaces: u8?, is_approved: Bool }

test "the quota counts all that's pending, scheduled or live, but not what a move replaces" (
  last_two: [Bulk; 2],
  attempts: [Attempt; 6],
) {
  set_time_limit(120s)
  with_server(() => {
    acme = new_partner("acme")
    var live = grants_of_sizes(acme, [500, 500, 500]), total = 1_500
    filling = last_two.map(bulk => Attempt { bulk, replaces: none, is_approved: true })
    for attempt in filling + attempts {
      blocks = hosts(9, attempt.bulk.blocks)
      (reply, freed) = if attempt.replaces is some(pick) {
        named = live[pick % live.size]
        (ask(acme, blocks, replaces: move_from(named, day)), named.int_at("blocks.size"))
      } else {
        (ask(acme, blocks), 0)
      }

      // Whatever the rule, a move that adds nothing is never refused within the quota.
      if total <= 2_000 and blocks.size <= freed { expect reply.status() == 201 }
      if total - freed + blocks.size > 2_000 {
        expect is_over_quota(reply)
        continue
      }

      total += blocks.size
      expect reply.status() == 201 and total <= 2_500
      if attempt.is_approved { live.push(approve(reply)) }
    }
  })
}

test "of the largest moves that a partner at its quota asks for at once, only one is accepted" {
  with_server(() => {
    acme = new_partner("acme")
    held = grants_of_sizes(acme, [500, 500, 500, 500])
    statuses = simulate(only: [], () => tasks.map_index(3, i => {
      ask(acme, hosts(9, 500), replaces: move_from(held[i / 2], 0s)).status()
    }))

    expect statuses.sorted() == [201, 409, 409]
  })
}
