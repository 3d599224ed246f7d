// The limit on what a partner withdraws in a day.
import tasks
import server/scenarios { Reply, day, set_disk_fault, wait }
import ../main { with_server }
import ./calls {
  approved, ask, end_grant, from_now, move_from, new_partner, operator, path_of, refusal_in, reject,
  status_of, withdraw,
}
import ./setups { Bulk, hosts }

with scenarios

test "a partner may withdraw its whole quota twice in a day, and an operator any amount" {
  with_server(() => {
    (acme, bolt) = (new_partner("acme"), new_partner("bolt"))
    for _ in 0..8 {
      asked = ask(acme, List.filled(500, "192.0.2.0/24"))

      // A retry gets the first answer, and isn't counted again.
      retrying = acme.with_header("idempotency-key", path_of(asked))
      expect withdraw(retrying, asked).status() == 204 and withdraw(retrying, asked).status() == 204
    }

    first = ask(acme, ["192.0.2.1"], ends_at: from_now(day))
    second = ask(acme, ["192.0.2.2"], ends_at: from_now(day))
    expect withdraw(acme, first).status() == 429
    expect withdraw(operator(), first).status() == 204
    expect withdraw(bolt, ask(bolt, ["192.0.2.1"])).status() == 204

    wait(25h)
    expect withdraw(acme, second).status() == 204
  })
}

test "a withdrawal that's sent twice at once counts once" {
  with_server(() => {
    (acme, has_key) = (new_partner("acme"), each(true, false))
    set_disk_fault(:slow(10ms))  // so that the two overlap
    for _ in 0..8 {
      asked = ask(acme, hosts(0, 500))
      client = if has_key { acme.with_header("idempotency-key", path_of(asked)) } else { acme }
      statuses = tasks.map_index(2, _ => withdraw(client, asked).status())
      expect statuses.sorted() == [204, if has_key { 204 } else { 404 }]
    }

    ninth = ask(acme, hosts(0, 500))
    expect refusal_in(withdraw(acme, ninth)) == (429, "too_many")
    expect status_of(ninth) == "pending" and withdraw(operator(), ninth).status() == 204
  })
}

// What else happens to a request as its partner withdraws it.
type Upset = operator_withdraws | operator_rejects | full_disk

type Copies = Int where 1 <= it <= 4

data Withdrawal { bulk: Bulk, copies: Copies, has_key: Bool, upset: Upset? }

test "the day's limit counts just the requests that the partner deleted, each once" (
  withdrawals: [Withdrawal; 4],
) {
  set_time_limit(120s)
  with_server(() => {
    acme = new_partner("acme")
    var left = 4_000
    for Withdrawal { bulk, copies, has_key, upset } in withdrawals {
      asked = ask(acme, hosts(0, bulk.blocks))
      client = if has_key { acme.with_header("idempotency-key", path_of(asked)) } else { acme }
      set_disk_fault(if upset is some(:full_disk) { :full } else { :slow(10ms) })
      statuses = tasks.map_index(1 + copies, i => match (i, upset) {
        (0, some(:operator_withdraws)) => withdraw(operator(), asked).status()
        (0, some(:operator_rejects)) => reject(asked).status()
        (0, _) => 0
        else => withdraw(client, asked).status()
      })

      if statuses[1..].has(204) { left -= bulk.blocks }
      set_disk_fault(:ok)
      wait(10s)
      _ = withdraw(operator(), asked)
    }

    while left > 0 {
      size = min(left, 500)
      expect withdraw(acme, ask(acme, hosts(0, size))).status() == 204
      left -= size
    }

    expect withdraw(acme, ask(acme, hosts(0, 1))).status() == 429
  })
}

type RequestSize = Int where 100 <= it <= 500

// The writes that a partner can make without an operator.
type OwnWrite = request(RequestSize) | move(RequestSize) | withdraw | end

type Round = List<OwnWrite> where it.size <= 5

// The store keeps a write's reply for a day if it has an idempotency key, even if its row is gone.
test "whatever a partner repeats by itself, it soon has no more saved" (round: Round) {
  set_time_limit(120s)
  with_server(() => {
    acme = new_partner("acme")
    held = approved(ask(acme, ["192.0.2.0/24"]))
    var pending = List<Reply>(), reply_bytes = 0
    loop {
      before = reply_bytes
      for write in round {
        reply = match write {
          :request(size) => ask(acme, List.filled(size, "10.0.0.1"))
          :move(size) => ask(acme, List.filled(size, "10.0.0.1"), replaces: move_from(held, 1h))
          :withdraw => withdraw(acme, pending.pop() else continue)
          :end => end_grant(acme, held)
        }

        if reply.status() == 201 { pending.push(reply) }
        if reply.status() < 300 { reply_bytes += reply.body.size }
      }

      expect reply_bytes < 150_000
      if reply_bytes == before { break }
    }
  })
}
