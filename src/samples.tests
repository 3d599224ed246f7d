// Helpers that the tests share, and a plain model of a list of blocks. The model is about the 32
// hosts of 192.0.2.0/27, which are few enough that generated blocks often overlap and touch.
import ./blocks { Block }

pub fn block(text: Str) -> Block { Block.read(text) else panic("that isn't a block") }

pub fn texts(blocks: [Block]) -> List<Text> { blocks.map(each_block => "{each_block}") }

pub const host_count = 32

pub type Host = Int where 0 <= it < host_count
pub type HostBits = Int where 0 <= it <= 5

// The block of 2^`bits` hosts that has `host` in it.
pub data Range { host: Host, bits: HostBits }

pub fn Range.has(self, host: Int) -> Bool { host >> @bits == @host >> @bits }

pub fn Range.cidr(self) -> Text { "192.0.2.{(@host >> @bits) << @bits}/{32 - @bits}" }

pub fn fewest_blocks(is_open: [Bool]) -> List<Text> {
  fewest_ranges(is_open).map(range => range.cidr())
}

// From each open host that isn't covered yet, takes the largest block of open hosts that starts
// there.
pub fn fewest_ranges(is_open: [Bool]) -> List<Range> {
  var found = List<Range>(), host = 0
  while host < host_count {
    var size = 1
    for bits in reverse 0..6 {
      wanted = 1 << bits
      if host % wanted == 0 and is_open[host..host + wanted].all(open => open) {
        found.push(Range { host, bits })
        size = wanted
        break
      }
    }

    host += size
  }

  found
}
