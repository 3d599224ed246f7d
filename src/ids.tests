import server/saved_state

test "a partner's new id sorts after its others, including those that the store made" {
  now = Moment.from_seconds(1_800_000_000)
  var rows = store.Table<(Text, Text), Int>(), tx = saved_state.fake_tx("", now)
  rows.insert(("acme", tx.new_id()), 0)
  for number, time in [now, now, now - 24h, now + 1ms, now] {
    rows.insert(new_key(rows, "acme", time), number + 1)
  }

  expect rows.all().values() == [0, 1, 2, 3, 4, 5]
  expect rows.all().keys().all(((_, id)) => id.size == 32)
}
