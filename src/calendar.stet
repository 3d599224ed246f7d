// Which addresses a partner is due to hold at each moment, and when two partners would first hold
// the same one.
import ./block_set { BlockSet }
import ./blocks { Address, Block, covers }

// A block that's granted from one moment up to, but not including, another.
pub data Booking { block: Block, from: Moment, until: Moment }

// A block from some moment on.
pub data Onset { block: Block, from: Moment }

pub data Calendar { bookings: List<Booking>, cuts: List<Onset> }

pub spec fn books(bookings: [Booking], address: Address, at: Moment) -> Bool {
  any booking in bookings {
    booking.block.has(address) and booking.from <= at < booking.until
  }
}

pub spec fn reaches(onsets: [Onset], address: Address, at: Moment) -> Bool {
  any onset in onsets { onset.block.has(address) and onset.from <= at }
}

pub spec fn Calendar.has(self, address: Address, at: Moment) -> Bool {
  books(@bookings, address, at) and not reaches(@cuts, address, at)
}

// Returns every address that's ever booked, even if it's cut out.
pub fn Calendar.addresses(self) -> BlockSet {
  claim result.is_compact()
  claim every address: Address, at: Moment {
    if @has(address, at) { result.has(address) }
  }

  BlockSet.of(@bookings.map(booking => booking.block))
}

// Leaves out the bookings that have none of these addresses.
pub fn Calendar.near(self, addresses: BlockSet) -> Calendar {
  claim every address: Address, at: Moment {
    if result.has(address, at) { @has(address, at) }
  }

  claim every address: Address, at: Moment {
    if addresses.is_compact() and addresses.has(address) and @has(address, at) {
      result.has(address, at)
    }
  }

  bookings = @bookings.filter(booking => addresses.find_overlap(booking.block) is not none)
  Calendar { bookings, cuts: @cuts }
}

// Returns the earliest moment at which both have some address, and a block that both have then.
pub fn Calendar.first_clash(self, other: Calendar) -> Onset? {
  claim every address: Address {
    if result is some(clash) and clash.block.has(address) {
      @has(address, clash.from) and other.has(address, clash.from)
    }
  }

  claim every address: Address, at: Moment {
    if @has(address, at) and other.has(address, at) { result is some(clash) and clash.from <= at }
  }

  // A cut never ends, so a block that's cut out when it's first booked twice can't clash later.
  cuts = @cuts + other.cuts
  doubles = double_bookings(@bookings, other.bookings)
  var first: Onset? = none
  for done, double in doubles {
    invariant every address: Address, at: Moment {
      if reaches(doubles[..done], address, at) and not reaches(cuts, address, at) {
        first is some(clash) and clash.from <= at
      }
    }

    if first is some(clash) and clash.from <= double.from { continue }
    if find_uncut(double, cuts) is some(block) { first = Onset { block, from: double.from } }
  }

  first
}

// Returns the blocks that both lists book at once, each from the earliest moment that they do.
fn double_bookings(ours: [Booking], theirs: [Booking]) -> List<Onset> {
  claim every double in result {
    every address: Address {
      if double.block.has(address) {
        books(ours, address, double.from) and books(theirs, address, double.from)
      }
    }
  }

  claim every address: Address, at: Moment {
    if books(ours, address, at) and books(theirs, address, at) { reaches(result, address, at) }
  }

  var earliest = Map<Block, Moment>()
  for i, our in ours {
    for j, their in theirs {
      invariant are_double(earliest, ours, theirs) and has_doubles(earliest, ours[..i], theirs)
      invariant has_doubles(earliest, [our], theirs[..j])

      if our.overlap(their) is some(double) {
        earliest[double.block] = min(double.from, earliest.get(double.block) else double.from)
      }
    }
  }

  earliest.map((block, from) => Onset { block, from })
}

spec fn are_double(found: Map<Block, Moment>, ours: [Booking], theirs: [Booking]) -> Bool {
  every block: Block, address: Address {
    if found.get(block) is some(from) and block.has(address) {
      books(ours, address, from) and books(theirs, address, from)
    }
  }
}

spec fn has_doubles(found: Map<Block, Moment>, ours: [Booking], theirs: [Booking]) -> Bool {
  every address: Address, at: Moment {
    if books(ours, address, at) and books(theirs, address, at) {
      any block: Block {
        block.has(address) and found.get(block) is some(from) and from <= at
      }
    }
  }
}

// Returns the addresses that both book at once, if any, from when they first do.
fn Booking.overlap(self, other: Booking) -> Onset? {
  from = max(@from, other.from)
  if not @block.overlaps(other.block) or from >= min(@until, other.until) { return none }
  Onset { block: @block.common_part(other.block), from }
}

// Returns a part of the block that isn't cut out at its onset, if there's any.
fn find_uncut(onset: Onset, cuts: [Onset]) -> Block? {
  claim every address: Address {
    match result {
      some(part) => if part.has(address) {
        onset.block.has(address) and not reaches(cuts, address, onset.from)
      }
      none => if onset.block.has(address) { reaches(cuts, address, onset.from) }
    }
  }

  in_force = cuts.filter(cut => cut.block.overlaps(onset.block) and cut.from <= onset.from)
  BlockSet.of(in_force.map(cut => cut.block)).find_gap(onset.block)
}
