// What each route does about a start or an expiry that's due, and isn't saved yet.
import tasks
import server/scenarios {
  Reply, TestClient, anonymous, checkpoint, move_clock, set_disk_fault, wait,
}
import ../main { with_server }
import ./calls {
  addresses_of, approve, approved, ask, end_date_of, end_grant, exclude, from_now, gateway,
  holder_of, is_saved_as, issue_key, lift, move_from, new_partner, on_day, open_blocks, operator,
  path_of, refusal_in, reject, report, reschedule, set_clock, status_of, suggest, suggestion_of,
  texts_at, withdraw,
}
import ./setups { Start, book_start, expect_overdue, grant_and_move, hosts, jump_to_start }

with scenarios

test "while an expiry can't be saved, every read of the list gets 503 and not the old one" {
  with_server(() => {
    _ = approved(ask(new_partner("acme"), ["192.0.2.0/24"], ends_at: from_now(1m)))
    set_disk_fault(:slow(20s))
    wait(1m)
    path = each(
      "/allowlist",
      "/allowlist/changes?since=0",
      "/partners/acme/addresses",
      "/addresses/192.0.2.1",
    )

    reader = if path.starts_with("/allowlist") { gateway() } else { operator() }
    expect reader.get(path).status() == 503

    set_disk_fault(:ok)
    wait(1m)
    expect open_blocks().is_empty()
  })
}

test "another partner's overdue expiry doesn't keep a partner from reading its own addresses" {
  with_server(() => {
    (acme, bolt) = (new_partner("acme"), new_partner("bolt"))
    _ = approved(ask(acme, ["192.0.2.0/24"], ends_at: from_now(1m)))
    _ = approved(ask(bolt, ["198.51.100.0/24"]))
    set_disk_fault(:full)
    wait(1m)
    expect acme.get("/partners/acme/addresses").status() == 503
    reply = bolt.get("/partners/bolt/addresses")
    expect reply.status() == 200 and texts_at(reply, "blocks") == ["198.51.100.0/24"]
  })
}

test "whatever waits for an overdue expiry waits for an overdue start, but no other partner does" {
  with_server(() => {
    (acme, bolt) = (new_partner("acme"), new_partner("bolt"))
    held = approved(ask(acme, ["192.0.2.0/24"]))
    (asked, cut) = (ask(bolt, ["10.0.0.1"]), exclude("bolt", "10.0.0.2"))
    _ = book_start(acme, each(Start.all), on_day(1))
    before = open_blocks()
    set_disk_fault(:full)
    set_clock(on_day(1))

    began = checkpoint().at
    expect addresses_of(bolt).is_empty() and checkpoint().at - began < 100
    refusals = [
      gateway().get("/allowlist/changes?since=0"),
      operator().get("/addresses/192.0.2.1"),
      acme.get("/partners/acme/addresses"),
      suggest(acme, held),
      approve(asked),
      lift("bolt", cut),
    ]
    expect refusals.all(refusal => refusal_in(refusal) == (503, "expiry_overdue"))
    expect_overdue(gateway().get("/allowlist"))
    expect open_blocks() != before
  })
}

test "on a full disk, a grant's record doesn't show a status that's out of date" {
  with_server(() => {
    (acme, bolt) = (new_partner("acme"), new_partner("bolt"))
    ending = approved(ask(acme, ["192.0.2.0/24"], ends_at: on_day(1)))
    starting = approved(ask(acme, ["198.51.100.0/24"], starts_at: on_day(1)))
    other = approved(ask(bolt, ["203.0.113.0/24"]))
    set_disk_fault(:full)
    set_clock(on_day(1) + 10s)

    for path in [path_of(ending), path_of(starting), "/partners/acme/grants"] {
      expect refusal_in(acme.get(path)) == (503, "expiry_overdue")
    }

    began = checkpoint().at
    expect bolt.get(path_of(other)).text_at("status") == "live" and checkpoint().at - began < 100
    expect_overdue(operator().get(path_of(ending)))
    expect status_of(ending) == "expired" and status_of(starting) == "live"
  })
}

test "a record that has waited for one expiry doesn't miss another that came meanwhile" {
  with_server(() => {
    acme = new_partner("acme")
    _ = approved(ask(acme, ["192.0.2.0/24"], ends_at: on_day(1)))
    later = approved(ask(acme, ["198.51.100.0/24"], ends_at: on_day(1) + 1s))
    set_clock(on_day(1) - 2s)
    set_disk_fault(:slow(2s))
    wait(2s)
    expect status_of(later) == "expired"
  })
}

test "an overdue expiry holds up a grant's record, but not suggestions, exclusions or the queue" {
  with_server(() => {
    acme = new_partner("acme")
    over = approved(ask(acme, ["192.0.2.0/24"], ends_at: on_day(1)))
    held = approved(ask(acme, ["198.51.100.0/24"]))
    set_disk_fault(:full)
    set_clock(on_day(2))

    began = checkpoint().at
    expect refusal_in(suggest(acme, over)) == (409, "not_live")
    suggestion = suggest(acme, held)
    expect suggestion.status() == 200 and suggestion.text_at("verdict") == "too_early"
    expect acme.get("/partners/acme/exclusions").status() == 200
    expect operator().get("/requests").status() == 200
    expect checkpoint().at - began < 100

    read_at = checkpoint().at
    expect refusal_in(acme.get(path_of(held))) == (503, "expiry_overdue")
    expect 5_000 <= checkpoint().at - read_at < 6_000
  })
}

test "a suggestion leaves out an exclusion from its start, before the job has run" {
  with_server(() => {
    grant = approved(ask(new_partner("acme"), ["192.0.2.0/24"]))
    expect exclude("acme", "192.0.2.128/25", starts_at: on_day(8)).status() == 201
    _ = report(["192.0.2.9", "192.0.2.200"])
    wait(1s)
    set_clock(on_day(8))
    expect suggestion_of(grant) == ("tighter", ["192.0.2.9/32"])
  })
}

type Handover = approval | lift

// Gives Acme 192.0.2.0/24 for a minute. Returns that grant, and Bolt's request or exclusion, which
// is all that keeps Bolt from holding the block too.
fn prepare(handover: Handover) -> (Reply, Reply) {
  (acme, bolt) = (new_partner("acme"), new_partner("bolt"))
  leaving = approved(ask(acme, ["192.0.2.0/24"], ends_at: from_now(1m)))
  wanted = ask(bolt, ["192.0.2.0/24"])
  if handover is :approval { return (leaving, wanted) }
  cut = exclude("bolt", "192.0.2.0/24")
  expect approve(wanted).status() == 200
  (leaving, cut)
}

fn hand_over(handover: Handover, record: Reply) -> Reply {
  if handover is :approval { approve(record) } else { lift("bolt", record) }
}

test "an approval or a lift just after another partner's end date waits for the expiry" {
  with_server(() => {
    (handover, success) = each((Handover.approval, 200), (Handover.lift, 204))
    (leaving, record) = prepare(handover)
    wait(1s)
    move_clock(1m)
    expect is_saved_as(leaving, "live")  // It isn't saved yet.

    expect hand_over(handover, record).status() == success
    expect is_saved_as(leaving, "expired")
    expect holder_of("192.0.2.1") == "bolt"
  })
}

test "an approval or a lift gets 503 if the expiry can't be saved, while /healthz says 200" {
  with_server(() => {
    (handover, success) = each((Handover.approval, 200), (Handover.lift, 204))
    (_, record) = prepare(handover)
    set_disk_fault(each(:full, :slow(20s)))
    wait(1m)
    began = checkpoint().at
    expect refusal_in(hand_over(handover, record)) == (503, "expiry_overdue")
    expect 5_000 <= checkpoint().at - began < 6_000
    expect anonymous().get("/healthz").status() == 200

    set_disk_fault(:ok)
    wait(2m)
    expect hand_over(handover, record).status() == success
  })
}

// A change's time stands still through a small step back, so here the wait finds nothing overdue.
test "an approval or a lift isn't refused for a grant that ended between its wait and its change" {
  with_server(() => {
    (handover, success) = each((Handover.approval, 200), (Handover.lift, 204))
    (leaving, record) = prepare(handover)
    wait(1s)
    move_clock(1m)
    _ = issue_key("acme")
    move_clock(-30s)
    expect holder_of("192.0.2.1") == "acme" and status_of(leaving) == "live"

    expect hand_over(handover, record).status() == success
    expect holder_of("192.0.2.1") == "bolt"
  })
}

test "traffic just after a handover counts for the new holder, before the job has run" {
  with_server(() => {
    _ = approved(ask(new_partner("acme"), ["192.0.2.0/24"], ends_at: on_day(1)))
    booked = approved(ask(new_partner("bolt"), ["192.0.2.0/24"], starts_at: on_day(1)))
    jump_to_start(booked)
    expect report(["192.0.2.9"]).int_at("recorded") == 1
    set_clock(on_day(8))
    expect suggestion_of(booked) == ("tighter", ["192.0.2.9/32"])
  })
}

type AfterStart = suggestion | next_move | end | cut

test "a move counts as started from its start, before the job has run" {
  with_server(() => {
    acme = new_partner("acme")
    (held, move) = grant_and_move(acme)
    jump_to_start(approved(move))
    match each(AfterStart.all) {
      :suggestion => expect suggestion_of(move) == ("too_early", [])
      :next_move => expect ask(acme, ["10.0.0.1"], replaces: move_from(move, 0s)).status() == 201
      :end => expect end_grant(acme, move).text_at("status") == "ended"
      :cut => expect exclude("acme", "198.51.100.0/24").status() == 201
    }

    wait(5s)
    expect end_date_of(held) == on_day(5)
  })
}

test "an earlier start can take dates that another's move has just freed, before the job has run" {
  with_server(() => {
    (_, move) = grant_and_move(new_partner("acme"))
    bolt = new_partner("bolt")
    next = approved(ask(bolt, ["192.0.2.0/24"], starts_at: on_day(90), ends_at: on_day(99)))
    jump_to_start(approved(move))
    expect reschedule(operator(), next, on_day(5)).status() == 200
  })
}

// The writes that go by a partner's dates, or by everyone's.
type DatedWrite = cut | end | move | put_off | put_off_by_operator | report

// Acme has the two grants of `grant_and_move`.
fn DatedWrite.send(self, acme: TestClient, held: Reply, move: Reply) -> Reply {
  match self {
    :cut => exclude("acme", "192.0.2.0/25")
    :end => end_grant(acme, held)
    :move => ask(acme, ["203.0.113.0/24"], replaces: move_from(held, 1h))
    :put_off => reschedule(acme, move, on_day(10))
    :put_off_by_operator => reschedule(operator(), move, on_day(10))
    :report => report(["192.0.2.1"])
  }
}

test "a write waits five seconds for the dates that it goes by, and for no others" {
  with_server(() => {
    (acme, bolt) = (new_partner("acme"), new_partner("bolt"))
    (held, move) = grant_and_move(acme)
    _ = approved(move)
    (write, is_own) = (each(DatedWrite.all), each(true, false))
    _ = approved(ask(if is_own { acme } else { bolt }, ["10.0.0.0/8"], ends_at: on_day(1)))
    rows = scenarios.stored_rows()
    set_disk_fault(:full)
    set_clock(on_day(1))

    began = checkpoint().at
    refusal = write.send(acme, held, move)
    if is_own or write is :put_off_by_operator | :report {
      expect refusal_in(refusal) == (503, "expiry_overdue") and refusal.header("retry-after") == "1"
      expect 5_000 <= checkpoint().at - began < 6_000
    } else {
      expect refusal.status() == 507 and checkpoint().at - began < 100
    }

    expect scenarios.stored_rows() == rows
    set_disk_fault(:ok)
    expect write.send(acme, held, move).status() == if write is :cut | :move { 201 } else { 200 }
  })
}

test "while a partner has something overdue, only the answers that go by it wait" {
  with_server(() => {
    acme = new_partner("acme")
    (held, move) = grant_and_move(acme)
    _ = approved(move)
    booked = approved(ask(acme, ["203.0.113.0/24"], starts_at: on_day(4)))
    (pending, gone) = (ask(acme, ["10.0.0.1"]), ask(acme, ["10.0.0.2"]))
    expect withdraw(acme, gone).status() == 204
    for block in hosts(1, 250) { expect exclude("acme", block).status() == 201 }
    _ = approved(ask(acme, ["10.0.0.3"], ends_at: on_day(1)))
    set_disk_fault(:full)
    set_clock(on_day(1))

    began = checkpoint().at
    late = ask(acme, ["10.0.0.4"], ends_at: on_day(0), replaces: move_from(held, 0s))
    expect refusal_in(late) == (400, "already_ended")
    expect refusal_in(exclude("acme", "10.0.0.4")) == (409, "too_many_exclusions")
    for caller in [acme, operator()] {
      expect reschedule(caller, gone, on_day(10)).status() == 404
      expect refusal_in(reschedule(caller, held, on_day(10))) == (409, "not_scheduled")
      expect refusal_in(reschedule(caller, move, on_day(90))) == (400, "bad_dates")
    }

    unsaved = [
      ask(acme, ["10.0.0.4"]),
      reschedule(acme, booked, on_day(10)),
      reject(pending),
      withdraw(acme, pending),
    ]
    expect unsaved.all(reply => reply.status() == 507) and checkpoint().at - began < 1_000

    waited = [
      ask(acme, ["10.0.0.4"], replaces: move_from(gone, 0s)),
      approve(gone),
      end_grant(acme, gone),
      lift("acme", gone),
      reschedule(acme, move, on_day(2)),
    ]
    expect waited.all(reply => refusal_in(reply) == (503, "expiry_overdue"))
  })
}

test "the repeat of an approval waits for what's overdue, but that of a cut doesn't" {
  with_server(() => {
    asked = ask(new_partner("acme"), ["192.0.2.0/24"], ends_at: from_now(1m))
    approving = operator().with_header("idempotency-key", "approval")
    cutting = operator().with_header("idempotency-key", "sale")
    expect approve(asked, caller: approving).status() == 200
    cut = exclude("acme", "192.0.2.1", caller: cutting)
    set_disk_fault(:full)
    move_clock(1m)  // A reply is kept for only a day.

    expect refusal_in(approve(asked, caller: approving)) == (503, "expiry_overdue")
    expect cut.status() == 201 and exclude("acme", "192.0.2.1", caller: cutting).body == cut.body
  })
}

test "writes get no 503 while one expiry follows another, if each is saved within five seconds" {
  with_server(() => {
    acme = new_partner("acme")
    (held, move) = grant_and_move(acme)
    _ = approved(move)
    for second in 0..12 {
      _ = approved(ask(acme, ["10.0.0.1"], ends_at: on_day(1) + 1s * second))
    }

    set_disk_fault(:slow(1_500ms))
    set_clock(on_day(1))

    sent = DatedWrite.all.filter(write => write is not :end)
    statuses = tasks.map(sent, write => write.send(acme, held, move).status())
    expect statuses == [201, 201, 200, 200, 200]
  })
}

test "a write that had to wait is saved once, and its retry gets the same reply" {
  with_server(() => {
    _ = approved(ask(new_partner("acme"), ["192.0.2.0/24"], ends_at: on_day(1)))
    set_disk_fault(:full, optional: true)
    set_clock(on_day(1))
    wait(each(0s, 10m, 10m + 20s))
    set_disk_fault(:ok)

    retrying = operator().with_header("idempotency-key", "sale")
    replies = List.filled_by(2, _ => exclude("acme", "198.51.100.0/24", caller: retrying))
    expect replies[0].status() == 201 and replies[1].body == replies[0].body
    expect scenarios.stored_rows("exclusions").size == 1
  })
}
