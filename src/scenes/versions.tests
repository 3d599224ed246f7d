// The list's versions, and the changes since each.
import tasks
import time
import server/scenarios { Reply, day, move_clock, power_loss, start, wait }
import ../main { with_server }
import ./calls {
  approve, approved, ask, changes_since, end_grant, exclude, from_now, gateway, new_partner, on_day,
  open_blocks, refusal_in, set_clock, texts_at, version,
}

with scenarios

test "a gateway gets the additions and removals since any earlier version" {
  with_server(() => {
    acme = new_partner("acme")
    empty = version()
    _ = approved(ask(acme, ["192.0.2.0/25"]))
    half = version()
    _ = approved(ask(acme, ["192.0.2.128/25", "10.0.0.0/8"], ends_at: from_now(1m)))
    whole = version()
    expect changes_since(half) == (["10.0.0.0/8", "192.0.2.0/24"], ["192.0.2.0/25"])
    expect changes_since(whole) == ([], [])

    power_loss()
    start([])
    wait(1m)
    expect changes_since(empty) == (["192.0.2.0/25"], [])
    expect changes_since(half) == ([], [])
    expect changes_since(whole) == (["192.0.2.0/25"], ["10.0.0.0/8", "192.0.2.0/24"])
  })
}

test "versions stay in order when the clock is set back, even across a restart" {
  with_server(() => {
    acme = new_partner("acme")
    _ = approved(ask(acme, ["192.0.2.0/25"]))
    first = version()
    move_clock(-day)
    _ = approved(ask(acme, ["192.0.2.128/25"]))
    second = version()

    power_loss()
    move_clock(-day)
    start([])
    expect exclude("acme", "192.0.2.0/25").status() == 201
    expect first < second and second < version()
    expect changes_since(first) == (["192.0.2.128/25"], ["192.0.2.0/25"])
    expect changes_since(second) == (["192.0.2.128/25"], ["192.0.2.0/24"])
  })
}

test "the version changes only when the list does" {
  with_server(() => {
    acme = new_partner("acme")
    _ = approved(ask(acme, ["192.0.2.0/24"]))
    before = version()
    _ = approved(ask(acme, ["192.0.2.0/25"]))
    expect exclude("acme", "10.0.0.0/8").status() == 201
    expect version() == before
  })
}

test "several partners' grants that end at one instant make one version" {
  with_server(() => {
    expect time.format(from_now(0s)).starts_with("2027-03-01T09:00:0")
    expect time.format(on_day(0)).starts_with("2027-03-01T09:00:00")
    for net, name in ["acme", "bolt", "crux"] {
      _ = approved(ask(new_partner(name), ["10.{net}.0.0/16"], ends_at: on_day(1)))
    }

    set_clock(on_day(1))
    expect open_blocks().is_empty()
    expect scenarios.stored_rows("history.versions").size == 3 + 1
  })
}

test "a gateway whose version isn't known is told to fetch the whole list" {
  with_server(() => {
    _ = approved(ask(new_partner("acme"), ["192.0.2.0/24"]))
    for unknown in ["00", "1", "{version()}0"] {
      expect refusal_in(gateway().get("/allowlist/changes?since={unknown}"))
        == (409, "unknown_version")
    }
  })
}

fn apply_changes(edit list: List<Text>, changes: Reply) {
  removed = texts_at(changes, "removed")
  expect removed.all(block => list.has(block))
  list.retain(block => not removed.has(block))
  list.append(texts_at(changes, "added"))
}

test "a gateway that polls while others approve, end and cut out grants still catches up" {
  with_server(() => {
    (acme, bolt) = (new_partner("acme"), new_partner("bolt"))
    (leaving, asked) =
      (approved(ask(acme, ["10.0.0.0/25", "10.1.0.0/16"])), ask(bolt, ["10.0.0.128/25"]))
    earlier = gateway().get("/allowlist")
    replies = simulate(only: [], () => tasks.map_index(4, i => match i {
      0 => approve(asked)
      1 => end_grant(acme, leaving)
      2 => exclude("bolt", "10.0.0.192/26")
      else => gateway().get("/allowlist/changes?since={earlier.text_at("version")}")
    }))

    expect replies.map(reply => reply.status()) == [200, 200, 201, 200]
    var list = texts_at(earlier, "blocks")
    apply_changes(edit list, replies[3])
    apply_changes(
      edit list,
      gateway().get("/allowlist/changes?since={replies[3].text_at("version")}"),
    )
    expect list == ["10.0.0.128/26"] and open_blocks() == list
  })
}
