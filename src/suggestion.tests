import ./samples { Host, Range, block, fewest_blocks, host_count, texts }

fn tightened(held: [Str], used: [Str]) -> List<Text> {
  texts(tighten(held.map(block), used.map(block)))
}

test "each subnet in use shrinks to the smallest block around its addresses" {
  expect tightened(["10.0.0.0/16"], ["10.0.0.10", "10.0.0.13", "10.0.1.0", "10.0.7.200"])
    == ["10.0.0.8/29", "10.0.1.0/32", "10.0.7.200/32"]
  expect tightened(["2001:db8::/48"], ["2001:db8::1", "2001:db8::ff", "2001:db8:0:1::5"])
    == ["2001:db8::/120", "2001:db8:0:1::5/128"]
}

test "IPv4 and IPv6 traffic are never joined" {
  expect tightened(["0.0.0.0/0", "100::/8"], ["255.255.255.255", "100::"])
    == ["255.255.255.255/32", "100::/128"]
}

test "a block that's in use as a whole is kept whole" {
  expect tightened(["10.0.0.0/16"], ["10.0.0.0/8", "10.0.0.1"]) == ["10.0.0.0/16"]
}

test "a suggestion is the held part of the smallest block around the traffic" (
  held: List<Range>,
  reported: List<Host>,
) {
  used = reported.filter(host => held.any(range => range.has(host)))
  around = List
      .filled_by(6, bits => Range { host: used.first() else 0, bits })
      .first_where(range => used.all(host => range.has(host)))
    else panic("the last has every host")
  wanted = List.filled_by(host_count, host => {
    not used.is_empty() and around.has(host) and held.any(range => range.has(host))
  })

  blocks = held.map(range => block(range.cidr()))
  seen = reported.sorted().map(host => block("192.0.2.{host}"))
  expect texts(tighten(blocks, seen)) == fewest_blocks(wanted)
}

test "subnets are widened only if there are too many for a request" {
  used = List.filled_by(501, subnet => block("10.{subnet / 256}.{subnet % 256}.1"))
  held = [block("10.0.0.0/8")]
  expect tighten(held, used[..500]) == used[..500]
  expect texts(tighten(held, used)) == [
    "10.0.0.0/16", "10.1.0.0/17", "10.1.128.0/18", "10.1.192.0/19", "10.1.224.0/20",
    "10.1.240.0/22", "10.1.244.1/32",
  ]
}

type Stride = Int where 1 <= it <= 5_000
type Crowd = Int where 400 <= it <= 1_200

// The subnets in use are `stride` apart, in each family.
test "however traffic is spread, a suggestion fits in a request unless there are exclusions" (
  count: Crowd,
  stride: Stride,
  families: [Bool; 2],
) {
  var used = List<Block>()
  for subnet in List.filled_by(count, number => (number * stride) % 65_536).sorted() {
    if families[0] { used.push(block("10.{subnet / 256}.{subnet % 256}.1")) }
    if families[1] { used.push(block("2001:db8:{subnet.hex(1)}::1")) }
  }

  held = [block("10.0.0.0/8"), block("2001:db8::/32")]
  expect tighten(held, used.sorted_by(each_block => each_block.first)).size <= 500
}

test "scattered IPv6 traffic doesn't take long" {
  used = List.filled_by(20_000, number => block("2001:db8:{(number * 3).hex(1)}::1"))
  expect texts(tighten([block("2001:db8::/29")], used)) == ["2001:db8::/32"]
}
