import ./samples { block }

test "a block is written as it was read" {
  text = each(
    "0.0.0.0/0",
    "192.0.2.0/24",
    "255.255.255.255/32",
    "100::/8",
    "8000::/1",
    "2001:db8::/63",
    "2001:db8::/64",
    "2001:db8::/65",
    "ffff:ffff:ffff:ffff:ffff:ffff:ffff:ffff/128",
  )

  expect "{block(text)}" == text
}

test "every spelling of a block is the same block" {
  expect block("::ffff:192.0.2.0/120") == block("192.0.2.0/24")
  expect block("192.0.2.7") == block("192.0.2.7/32")
  expect block("2001:DB8:0::/48") == block("2001:db8::/48")
}

test "what isn't clearly one block is refused" {
  expect Block.read(each("", "192.0.2.1/24", "192.0.2.0/33", "192.0.2/24", "010.0.0.0/8")) is none
}

test "IPv6 blocks that could stand for IPv4 addresses are refused" {
  expect Block.read(each("::/0", "::/1", "::/8", "::fffe:0:0/96", "64:ff9b::/96", "::1")) is none
}

test "a block's parent is one bit shorter" {
  (child, parent, sibling) = each(
    ("192.0.2.128/25", "192.0.2.0/24", "192.0.2.0/25"),
    ("192.0.2.6/32", "192.0.2.6/31", "192.0.2.7/32"),
    ("2001:db8::/65", "2001:db8::/64", "2001:db8:0:0:8000::/65"),
    ("2001:db8:0:1::/64", "2001:db8::/63", "2001:db8::/64"),
  )

  expect block(child).parent_and_sibling() == some((block(parent), block(sibling)))
}

test "a block has the same addresses as the library's network" (ip: addr.Addr, length: u8) {
  net = addr.Net.new(ip, length % 129) else return
  ours = Block.read("{net}") else return
  expect block("{ours}") == ours
  for edge in [net.first.previous(), some(net.first), some(net.last()), net.last().next()] {
    if edge is some(other) { expect ours.has(Address.of(other)) == net.contains(other) }
  }
}
