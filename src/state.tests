// These tests break each rule in `State.rules` on purpose. The routes never do, so nothing else
// would notice if a rule were weakened or removed.
import ./grant { Status }
import ./samples { block }

const now = Moment.epoch()

fn sample_grant(status: Status, ends_at: Moment = now + 1h) -> Grant {
  Grant { blocks: [block("192.0.2.0/24")], requested_at: now, ends_at, status }
}

fn ahead(status: Status) -> Grant { Grant { ..sample_grant(status), starts_at: now + 1ms } }

fn cut_from(starts_at: Moment, is_scheduled: Bool) -> Exclusion {
  Exclusion {
    block: block("10.0.0.2"),
    reason: "",
    added_by: "",
    added_at: now,
    starts_at,
    is_scheduled,
  }
}

// Returns whether the rules let a caller make this edit to a State in which Acme has a pending, a
// scheduled, a live and an expired grant, each under the name of its status. Another
// scheduled one is `ahead`, and isn't due yet. Its exclusions are `started`, `due` and `ahead`.
fn is_allowed(caller: Str, make_edit: fn(edit State)) -> Bool {
  var before = State {}
  before.partners.put("acme", Partner { added_at: now })
  for status in [Status.pending, Status.scheduled, Status.live, Status.expired] {
    before.grants.put(("acme", status.name), sample_grant(status))
  }

  before.grants.put(("acme", "ahead"), ahead(:scheduled))
  before.exclusions.put(("acme", "started"), cut_from(now, is_scheduled: false))
  before.exclusions.put(("acme", "due"), cut_from(now, is_scheduled: true))
  before.exclusions.put(("acme", "ahead"), cut_from(now + 1ms, is_scheduled: true))
  role = if caller == "operator:olga" { access.operator_role } else { 0 }
  var after = copy before, tx = saved_state.fake_tx(caller, now, role: role)
  make_edit(edit after)
  saved_state.run_rules(before, after, edit tx)
  tx.broken_rule is none
}

fn may_save(caller: Str, id: Str, row: Grant) -> Bool {
  is_allowed(caller, state => state.grants.put(("acme", id), row))
}

test "only an operator changes partners, keys and exclusions, and no partner is removed" {
  caller = each("operator:olga", "partner:acme", "gateway:edge", "")
  by_operator = caller == "operator:olga"
  exclusion = Exclusion { block: block("10.0.0.1"), reason: "", added_by: caller, added_at: now }
  key = Key { hash: "00", issued_at: now }
  expect is_allowed(caller, state => state.partners.put("bolt", Partner { added_at: now }))
    == by_operator
  expect is_allowed(caller, state => state.keys.put(("acme", "1"), key)) == by_operator
  expect is_allowed(caller, state => state.exclusions.put(("acme", "1"), exclusion)) == by_operator
  expect not is_allowed(caller, state => state.partners.remove("acme"))
}

test "only an operator approves or rejects a grant" {
  decided = sample_grant(each(Status.scheduled, Status.live, Status.rejected))
  expect may_save("operator:olga", "pending", decided)
  expect not may_save("partner:acme", "pending", decided)
  expect not may_save("partner:acme", "new", decided)
}

test "a partner changes only its own grants" {
  (id, row) = each(("new", sample_grant(:pending)), ("live", sample_grant(:ended)))
  expect may_save("partner:acme", id, row)
  expect not may_save(each("partner:bolt", "gateway:edge", ""), id, row)
}

test "a job expires a grant only at its end date" {
  expect may_save("", "live", sample_grant(:expired, ends_at: now))
  expect not may_save("", "live", sample_grant(:expired))
}

test "nobody opens a grant before its start, or puts one back" {
  expect may_save("", "scheduled", sample_grant(:live))
  expect not may_save(
    each("", "partner:acme", "operator:olga"),
    each("ahead", "pending"),
    ahead(:live),
  )
  expect not may_save("operator:olga", "live", sample_grant(:scheduled))
}

test "a scheduled grant's start changes only while it's ahead, and nothing changes with it" {
  (caller, put_off) =
    (each("partner:acme", "operator:olga"), Grant { ..ahead(:scheduled), starts_at: now + 1m })
  expect may_save(caller, "ahead", put_off)
  expect not may_save(each("partner:bolt", "gateway:edge", ""), "ahead", put_off)
  expect not may_save(caller, each("scheduled", "live", "expired"), put_off)
  expect not may_save(
    caller,
    "ahead",
    each(
      Grant { ..put_off, starts_at: now },
      Grant { ..put_off, ends_at: now + 2m },
      Grant { ..put_off, replaces: Move { grant: "live", overlap_seconds: 0 } },
    ),
  )
}

test "only an operator makes a start earlier" {
  sooner = Grant { ..ahead(:scheduled), starts_at: now + 999us }
  expect may_save("operator:olga", "ahead", sooner)
  expect not may_save(each("partner:acme", "gateway:edge", ""), "ahead", sooner)
}

test "a job shortens a grant only for a move that's due" {
  (starts_at, replaced) = (each(now, now + 1ms), each("live", "expired"))
  var before = State {}
  replaces = Move { grant: replaced, overlap_seconds: 60 }
  before.grants.put(("acme", "live"), sample_grant(:live))
  before.grants.put(("acme", "move"), Grant { ..sample_grant(:scheduled), starts_at, replaces })

  var after = copy before, tx = saved_state.fake_tx("", now)
  after.grants.put(("acme", "live"), sample_grant(:live, ends_at: now + 1m))
  saved_state.run_rules(before, after, edit tx)
  expect (tx.broken_rule is none) == (starts_at == now and replaced == "live")
}

fn may_save_cut(caller: Str, id: Str, row: Exclusion) -> Bool {
  is_allowed(caller, state => state.exclusions.put(("acme", id), row))
}

test "a job starts an exclusion that's due, and nobody starts one early or puts one back" {
  expect may_save_cut("", "due", cut_from(now, false))
  expect not may_save_cut("", "due", Exclusion { ..cut_from(now, false), reason: "edited" })
  expect not is_allowed("", state => state.exclusions.remove(("acme", "due")))

  caller = each("", "operator:olga")
  expect not may_save_cut(caller, each("ahead", "new"), cut_from(now + 1ms, false))
  expect not may_save_cut(caller, "started", cut_from(now, true))
}

test "a grant never grows, comes back or vanishes, even for an operator" {
  wider = Grant { ..sample_grant(:live), blocks: [block("192.0.0.0/8")] }
  expect may_save("operator:olga", "live", sample_grant(:live, ends_at: now + 1m))
  expect not may_save("operator:olga", "live", sample_grant(:live, ends_at: now + 2h))
  expect not may_save("operator:olga", each("pending", "live"), wider)
  expect not may_save("operator:olga", "expired", sample_grant(:live))
  expect not is_allowed("operator:olga", state => state.grants.remove(("acme", "live")))
}
