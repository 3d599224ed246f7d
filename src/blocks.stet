// Addresses and blocks of addresses. IPv4 and IPv6 share one 128-bit space, in which the IPv4
// addresses are ::ffff:0:0/96, so a host is the same address however it's written.
import addr

const all_ones = u64.max_value()

pub data Address { high: u64, low: u64 }
pub Address is Ordered

pub fn Address.of(ip: addr.Addr) -> Address {
  match ip {
    :v4(number) => Address { high: 0, low: ipv4.first.low | u64(number) }
    :v6(high, low) => Address { high, low }
  }
}

pub spec fn Address.number(self) -> Int { @high * (1 << 64) + @low }

// The bits that are set in just one of the two.
fn Address.xor(self, other: Address) -> Address {
  Address { high: @high ^ other.high, low: @low ^ other.low }
}

// The addresses that share a prefix, from `first` through `last`.
pub data Block { first: Address, last: Address } where first <= last, share_a_prefix(first, last)

// After their common prefix, `first` has only zeros and `last` has only ones.
fn share_a_prefix(first: Address, last: Address) -> Bool {
  host = first.xor(last)
  (host.high & (host.high +% 1)) == 0
    and (host.low & (host.low +% 1)) == 0
    and (host.high == 0 or host.low == all_ones)
    and (first.high & host.high) == 0
    and (first.low & host.low) == 0
}

const ipv4 = Block {
  first: Address { high: 0, low: 0xffff_0000_0000 },
  last: Address { high: 0, low: 0xffff_ffff_ffff },
}

// This is ::/8. Apart from the IPv4 addresses, it's refused, since it has other spellings of those,
// and since a listed IPv6 block that held them all would mean different things to different
// gateways.
const reserved = Block {
  first: Address { high: 0, low: 0 },
  last: Address { high: all_ones >> 8, low: all_ones },
}

pub fn Block.single(address: Address) -> Block { Block { first: address, last: address } }

pub fn Block.has(self, address: Address) -> Bool { @first <= address and address <= @last }

pub fn Block.contains(self, other: Block) -> Bool { @first <= other.first and other.last <= @last }

pub fn Block.overlaps(self, other: Block) -> Bool { @first <= other.last and other.first <= @last }

// Returns the addresses that are in both of two blocks that overlap.
pub fn Block.common_part(self, other: Block) -> Block {
  claim every address: Address {
    if @overlaps(other) {
      result.has(address) == (@has(address) and other.has(address))
    }
  }

  proof overlapping_blocks_nest(self, other)
  if @contains(other) { other } else { self }
}

pub spec fn covers(blocks: [Block], address: Address) -> Bool {
  blocks.any(block => block.has(address))
}

pub proof fn overlapping_blocks_nest(a: Block, b: Block) {
  claim if a.overlaps(b) { a.contains(b) or b.contains(a) }
}

// Whether `a` and `b`, in either order, are this block's halves.
pub spec fn Block.splits_into(self, a: Block, b: Block) -> Bool { @joins(a, b) or @joins(b, a) }

spec fn Block.joins(self, lower: Block, upper: Block) -> Bool {
  @first == lower.first and lower.last.number() + 1 == upper.first.number() and upper.last == @last
}

pub spec fn are_siblings(a: Block, b: Block) -> Bool {
  any parent: Block { parent.splits_into(a, b) }
}

pub proof fn parent_is_smallest(parent: Block, half: Block, sibling: Block) {
  require parent.splits_into(half, sibling)
  claim every outer: Block {
    if outer.contains(half) and outer != half { outer.contains(parent) }
  } by {
    overlapping_blocks_nest(outer, parent)
    overlapping_blocks_nest(outer, sibling)
  }
}

pub proof fn has_one_sibling(parent: Block, half: Block, sibling: Block) {
  require parent.splits_into(half, sibling)
  claim every other: Block {
    if are_siblings(half, other) { other == sibling }
  }

  prove every whole: Block, other: Block {
    if whole.splits_into(half, other) { other == sibling }
  } by {
    parent_is_smallest(parent, half, sibling)
    if whole.splits_into(half, other) { parent_is_smallest(whole, half, other) }
  }
}

pub fn Block.is_ipv4(self) -> Bool { ipv4.contains(self) }

pub fn Block.prefix_length(self) -> Int {
  host = @first.xor(@last)
  (if @is_ipv4() { 32 } else { 128 }) - host.high.count_ones() - host.low.count_ones()
}

// Returns the block of twice the size that this is half of, and its other half. Returns none for
// the block of all addresses.
pub fn Block.parent_and_sibling(self) -> (Block, Block)? {
  claim never panics
  claim match result {
    some((parent, sibling)) => parent.splits_into(self, sibling)
    none => @first.number() == 0 and @last.number() == (1 << 128) - 1
  }

  host = @first.xor(@last)
  if host.high == all_ones { return none }
  last_prefix_bit = if host.low == all_ones {
    Address { high: host.high + 1, low: 0 }
  } else {
    Address { high: 0, low: host.low + 1 }
  }

  sibling = Block { first: @first.xor(last_prefix_bit), last: @last.xor(last_prefix_bit) }
  if @first < sibling.first {
    (Block { first: @first, last: sibling.last }, sibling)
  } else {
    (Block { first: sibling.first, last: @last }, sibling)
  }
}

// Returns the lower and the upper half.
pub fn Block.halves(self) -> (Block, Block) {
  require @first < @last
  claim never panics
  claim @splits_into(result.0, result.1)

  host = @first.xor(@last)
  first_host_bit = if host.high == 0 {
    Address { high: 0, low: (host.low >> 1) + 1 }
  } else {
    Address { high: (host.high >> 1) + 1, low: 0 }
  }

  (
    Block { first: @first, last: @last.xor(first_host_bit) },
    Block { first: @first.xor(first_host_bit), last: @last },
  )
}

pub Block is Shown {
  fn text(self) -> Text {
    start: addr.Addr = if @is_ipv4() {
      :v4(u32.wrap(@first.low))
    } else {
      :v6(@first.high, @first.low)
    }

    "{start}/{@prefix_length()}"
  }
}

pub Block is FromText {
  misfit =
    "must be a block such as 192.0.2.0/24, with no bits set after its prefix, and not in ::/8"

  fn read(text: Str) -> Block? {
    net = try addr.parse_net(text)
    block = Block { first: Address.of(net.first), last: Address.of(net.last()) }
    if block.is_ipv4() or not block.overlaps(reserved) { block } else { none }
  }
}
