import ./samples { block, texts }

fn holder_of(list: Allowlist, address: Str) -> Text? {
  list.find_holder(block(address).first).map(((partner, _)) => partner)
}

test "two partners' halves merge in the list, and part when one gives its half up" {
  var list = Allowlist.new()
  list.assign("acme", BlockSet.of([block("10.0.0.0/25"), block("10.0.5.0/24")]))
  list.assign("bolt", BlockSet.of([block("10.0.0.128/25")]))
  expect texts(list.open.blocks()) == ["10.0.0.0/24", "10.0.5.0/24"]
  expect ["9.0.0.0", "10.0.0.127", "10.0.0.128", "10.0.1.0", "10.0.5.0"].map(
    address => holder_of(list, address) else "nobody"
  ) == ["nobody", "acme", "bolt", "nobody", "acme"]

  list.assign("acme", BlockSet.of([]))
  expect texts(list.open.blocks()) == ["10.0.0.128/25"]
}

test "a holder is found inside a listed block that's merged from two partners' blocks" {
  (wide, hole, beside) =
    each(("0.0.0.0/0", "10.0.0.7/32", "10.0.0.6/32"), ("8000::/1", "fd00::7/128", "fd00::6/128"))

  var list = Allowlist.new()
  list.assign("acme", BlockSet.of([block(wide)], [block(hole)]))
  list.assign("bolt", BlockSet.of([block(hole)]))
  expect texts(list.open.blocks()) == [wide]
  expect list.find_holder(block(hole).first) == some(("bolt", block(hole)))
  expect list.find_holder(block(beside).first) == some(("acme", block(beside)))
}

test "a partner can't be given an address that another holds" {
  var list = Allowlist.new()
  list.assign("acme", BlockSet.of([block("10.0.0.0/24")]))
  wanted = each("10.0.0.0/24", "10.0.0.255/32", "10.0.0.0/8", "::ffff:10.0.0.7")
  expect list.assign("bolt", BlockSet.of([block(wanted)])) fails Taken { .. }
  expect list.held_by("bolt").is_empty() and texts(list.open.blocks()) == ["10.0.0.0/24"]
}
