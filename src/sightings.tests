import ./samples { block }

test "past the limit on addresses, the whole held block counts as in use" {
  var seen = Sightings.new()
  held = block("2001:db8::/48")
  for host in 0..=max_rows {
    seen.record("acme", Address { ..held.first, low: u64(host) }, held, Moment.epoch())
    if host == max_rows - 1 {
      seen.record("acme", held.first, held, Moment.epoch())
      expect not seen.used_by("acme").has(held)
    }
  }

  expect seen.used_by("acme").has(held) and seen.used_by("acme").size == max_rows + 1
  seen.record("bolt", block("10.0.0.1").first, block("10.0.0.0/8"), Moment.epoch())
  expect seen.used_by("bolt") == [block("10.0.0.1")]
}

test "a sighting that was reported again after it fell due isn't forgotten" {
  var seen = Sightings.new()
  (host, now) = (block("10.0.0.1"), Moment.epoch() + 720h)
  seen.record("acme", host.first, host, Moment.epoch())
  seen.record("acme", host.first, host, now)
  seen.forget(("acme", host.first, host.last), now)
  expect seen.used_by("acme") == [host]
}
