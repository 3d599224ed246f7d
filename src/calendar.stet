// Which addresses a partner is due to hold at each moment, and when two partners would first hold
// the same one.
import ./block_set { BlockSet }
import ./blocks { Address, Block, covers }

// A block that's granted from one moment up to, but not including, another.
pub data Booking { block: Block, from: Moment, until: Moment }

// A block from some moment on.
pub data Onset { block: Block, from: Moment }

pub type Calendar { bookings: List<Booking>, cuts: List<Onset> }
  claim is_in_order(@bookings)

spec fn is_in_order(bookings: [Booking]) -> Bool {
  every j in 0..bookings.size, i in 0..j { bookings[i].block.first <= bookings[j].block.first }
}

spec fn Booking.has(self, address: Address, at: Moment) -> Bool {
  @block.has(address) and @from <= at < @until
}

pub spec fn books(bookings: [Booking], address: Address, at: Moment) -> Bool {
  any booking in bookings { booking.has(address, at) }
}

pub spec fn reaches(onsets: [Onset], address: Address, at: Moment) -> Bool {
  any onset in onsets { onset.block.has(address) and onset.from <= at }
}

pub spec fn Calendar.has(self, address: Address, at: Moment) -> Bool {
  books(@bookings, address, at) and not reaches(@cuts, address, at)
}

// A grant may repeat a block, and each repeat would be paired with all of a rival's blocks again.
pub fn Calendar.new(bookings: [Booking], cuts: [Onset]) -> Calendar {
  claim every address: Address, at: Moment {
    result.has(address, at) == (books(bookings, address, at) and not reaches(cuts, address, at))
  }

  Calendar { bookings: Set.of(bookings).keys().sorted_by(booking => booking.block.first), cuts }
}

// Returns every address that's ever booked, even if it's cut out.
pub fn Calendar.addresses(self) -> BlockSet {
  claim result.is_compact()
  claim every address: Address, at: Moment {
    if @has(address, at) { result.has(address) }
  }

  BlockSet.of(@bookings.map(booking => booking.block))
}

// Leaves out the bookings that have none of these addresses.
pub fn Calendar.near(self, addresses: BlockSet) -> Calendar {
  claim every address: Address, at: Moment {
    if result.has(address, at) { @has(address, at) }
  }

  claim every address: Address, at: Moment {
    if addresses.is_compact() and addresses.has(address) and @has(address, at) {
      result.has(address, at)
    }
  }

  bookings = @bookings.filter(booking => addresses.find_overlap(booking.block) is not none)
  Calendar { bookings, cuts: @cuts }
}

// Returns the earliest moment at which both have some address, and a block that both have then.
pub fn Calendar.first_clash(self, other: Calendar) -> Onset? {
  claim every address: Address {
    if result is some(clash) and clash.block.has(address) {
      @has(address, clash.from) and other.has(address, clash.from)
    }
  }

  claim every address: Address, at: Moment {
    if @has(address, at) and other.has(address, at) { result is some(clash) and clash.from <= at }
  }

  // A cut never ends, so a block that's cut out when it's first booked twice can't clash later.
  cuts = @cuts + other.cuts
  doubles = double_bookings(@bookings, other.bookings)
  var first: Onset? = none
  for done, double in doubles {
    invariant every address: Address, at: Moment {
      if reaches(doubles[..done], address, at) and not reaches(cuts, address, at) {
        first is some(clash) and clash.from <= at
      }
    }

    if first is some(clash) and clash.from <= double.from { continue }
    if find_uncut(double, cuts) is some(block) { first = Onset { block, from: double.from } }
  }

  first
}

// Returns the blocks that both lists book at once, each from the earliest moment that they do.
fn double_bookings(ours: [Booking], theirs: [Booking]) -> List<Onset> {
  proved require is_in_order(ours) and is_in_order(theirs)
  claim every double in result {
    every address: Address {
      if double.block.has(address) {
        books(ours, address, double.from) and books(theirs, address, double.from)
      }
    }
  }

  claim every address: Address, at: Moment {
    if books(ours, address, at) and books(theirs, address, at) { reaches(result, address, at) }
  }

  // If two blocks overlap, one of them begins inside the other.
  var earliest = Map<Block, Moment>()
  add_doubles(edit earliest, ours, theirs)
  add_doubles(edit earliest, theirs, ours)
  earliest.map((block, from) => Onset { block, from })
}

// Adds what each of `outers` books at once with those of `inners` that begin inside its block.
fn add_doubles(edit earliest: Map<Block, Moment>, outers: [Booking], inners: [Booking]) {
  proved require is_in_order(inners) and are_double(earliest, outers, inners)
  claim are_double(earliest, outers, inners) and has_doubles(earliest, outers, inners)
  claim keeps_doubles(earliest, old earliest)

  for i, outer in outers {
    invariant are_double(earliest, outers, inners) and keeps_doubles(earliest, old earliest)
    invariant has_doubles(earliest, outers[..i], inners)

    start = inners.partition_point(inner => inner.block.first < outer.block.first)
    end = inners.partition_point(inner => inner.block.first <= outer.block.last)
    for j in start..end {
      invariant are_double(earliest, outers, inners) and keeps_doubles(earliest, old earliest)
      invariant has_doubles(earliest, outers[..i], inners)
      invariant has_doubles(earliest, [outer], inners[..j])

      if outer.overlap(inners[j]) is some(double) {
        earliest[double.block] = min(double.from, earliest.get(double.block) else double.from)
      }
    }
  }
}

spec fn are_double(found: Map<Block, Moment>, ours: [Booking], theirs: [Booking]) -> Bool {
  every block: Block, address: Address {
    if found.get(block) is some(from) and block.has(address) {
      books(ours, address, from) and books(theirs, address, from)
    }
  }
}

spec fn has_double(found: Map<Block, Moment>, address: Address, at: Moment) -> Bool {
  any block: Block {
    block.has(address) and found.get(block) is some(from) and from <= at
  }
}

spec fn has_doubles(found: Map<Block, Moment>, outers: [Booking], inners: [Booking]) -> Bool {
  every outer in outers, inner in inners {
    every address: Address, at: Moment {
      if outer.block.has(inner.block.first) and outer.has(address, at) and inner.has(address, at) {
        has_double(found, address, at)
      }
    }
  }
}

spec fn keeps_doubles(found: Map<Block, Moment>, before: Map<Block, Moment>) -> Bool {
  every address: Address, at: Moment {
    if has_double(before, address, at) { has_double(found, address, at) }
  }
}

// Returns the addresses that both book at once, if any, from when they first do.
fn Booking.overlap(self, other: Booking) -> Onset? {
  from = max(@from, other.from)
  if not @block.overlaps(other.block) or from >= min(@until, other.until) { return none }
  Onset { block: @block.common_part(other.block), from }
}

// Returns a part of the block that isn't cut out at its onset, if there's any.
fn find_uncut(onset: Onset, cuts: [Onset]) -> Block? {
  claim every address: Address {
    match result {
      some(part) => if part.has(address) {
        onset.block.has(address) and not reaches(cuts, address, onset.from)
      }
      none => if onset.block.has(address) { reaches(cuts, address, onset.from) }
    }
  }

  in_force = cuts.filter(cut => cut.block.overlaps(onset.block) and cut.from <= onset.from)
  BlockSet.of(in_force.map(cut => cut.block)).find_gap(onset.block)
}
