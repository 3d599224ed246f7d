import ./samples { Range, block, fewest_blocks, host_count, texts }

fn compiled(allowed: [Str], excluded: [Str] = []) -> List<Text> {
  texts(BlockSet.of(allowed.map(block), excluded.map(block)).blocks())
}

test "repeated, nested and neighboring blocks merge" {
  allowed = ["10.0.0.128/25", "10.0.1.0/24", "10.0.1.7/32", "10.0.0.0/25", "10.0.1.0/24"]
  expect compiled(allowed) == ["10.0.0.0/23"]
  expect compiled(["0.0.0.0/1", "128.0.0.0/1"]) == ["0.0.0.0/0"]
  expect compiled(["2001:db8::/65", "2001:db8:0:1::/64", "2001:db8:0:0:8000::/65"])
    == ["2001:db8::/63"]
}

test "neighbors that aren't the halves of a block stay apart" {
  expect compiled(["10.0.1.0/24", "10.0.2.0/24"]) == ["10.0.1.0/24", "10.0.2.0/24"]
}

test "an exclusion leaves the fewest blocks around it" {
  expect compiled(["10.0.0.0/24"], ["10.0.0.64/27"])
    == ["10.0.0.0/26", "10.0.0.96/27", "10.0.0.128/25"]
  expect compiled(["10.0.0.0/24", "10.0.3.255/32"], ["10.0.0.0/22"]).is_empty()
  expect compiled(["8000::/1"], ["ffff:ffff:ffff:ffff:ffff:ffff:ffff:ffff/128"]).size == 127
}

test "IPv4 blocks come before IPv6 blocks" {
  expect compiled(["fd00::/8", "2001:db8::/32", "10.0.0.0/8"])
    == ["10.0.0.0/8", "2001:db8::/32", "fd00::/8"]
}

test "a set agrees with a flag for each host" (edits: List<(Range, Bool)>) {
  var set = BlockSet.new(), is_open = List.filled(host_count, false)
  for (range, is_added) in edits {
    overlaps = any host in 0..host_count { range.has(host) and is_open[host] }
    expect (set.find_overlap(block(range.cidr())) is not none) == overlaps

    if is_added { set.add(block(range.cidr())) } else { set.remove(block(range.cidr())) }
    for host in 0..host_count {
      if range.has(host) { is_open[host] = is_added }
    }

    expect texts(set.blocks()) == fewest_blocks(is_open)
  }
}
