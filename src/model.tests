// A plain model of the service, written from SPEC.md and NOTES.md. It calls none of the service's
// code, works out each host's holders afresh, and counts time in whole hours.
import ./samples { Host, Range, fewest_ranges, host_count }

pub type Who = acme | bolt

// Each family has 32 hosts. An IPv6 host stands for a whole /66, so that blocks split and merge on
// both sides of an address's 64th bit.
pub type Family = ipv4 | ipv6

pub data Spot { family: Family, host: Host }
pub data Net { family: Family, range: Range }

pub fn Spot.address(self) -> Text {
  (subnet, quarter) = (8 + @host / 4, @host % 4)
  match @family {
    :ipv4 => "192.0.2.{@host}"
    :ipv6 if quarter == 0 => "2001:db8:1:{subnet.hex(1)}::"
    :ipv6 => "2001:db8:1:{subnet.hex(1)}:{(quarter << 14).hex(1)}::"
  }
}

fn Net.has(self, spot: Spot) -> Bool { spot.family == @family and @range.has(spot.host) }

pub fn Net.cidr(self) -> Text {
  first = Spot { family: @family, host: (@range.host >> @range.bits) << @range.bits }
  "{first.address()}/{(if @family is :ipv4 { 32 } else { 66 }) - @range.bits}"
}

pub fn all_spots() -> List<Spot> {
  Family.all.flat_map(family => List.filled_by(host_count, host => Spot { family, host }))
}

fn fewest_nets(is_open: fn(Spot) -> Bool) -> List<Net> {
  Family.all.flat_map(family => {
    flags = List.filled_by(host_count, host => is_open(Spot { family, host }))
    fewest_ranges(flags).map(range => Net { family, range })
  })
}

pub type Stage = pending | rejected | live | expired | ended

// `path` is where the service keeps the record.
pub data ModelGrant {
  path: Text,
  who: Who,
  nets: List<Net>,
  end_hour: Int,
  replaces: ModelMove? = none,
  stage: Stage = :pending,
}

pub data ModelMove { path: Text, overlap_hours: Int }
pub data ModelCut { path: Text, who: Who, net: Net }

pub data Model { hour: Int = 0, grants: List<ModelGrant> = [], cuts: List<ModelCut> = [] }

// What a request comes to. The refusals have the names of the service's errors.
pub type Outcome = done | not_pending | not_live | already_ended | address_taken

fn Model.opens(self, grant: ModelGrant, spot: Spot) -> Bool {
  grant.stage is :live
    and grant.nets.any(net => net.has(spot))
    and not @cuts.any(cut => cut.who == grant.who and cut.net.has(spot))
}

fn Model.holds(self, who: Who, spot: Spot) -> Bool {
  @grants.any(grant => grant.who == who and @opens(grant, spot))
}

pub fn Model.blocks_of(self, partners: [Who]) -> List<Text> {
  fewest_nets(spot => partners.any(who => @holds(who, spot))).map(net => net.cidr())
}

pub fn Model.approve(edit self, at: Int) -> Outcome {
  if @grants[at].stage is not :pending { return :not_pending }
  if @grants[at].end_hour <= @hour { return :already_ended }
  var next = copy self
  next.grants[at].stage = :live
  if @grants[at].replaces is some(move) {
    for edit grant in next.grants {
      if grant.path == move.path {
        grant.end_hour = min(grant.end_hour, @hour + move.overlap_hours)
      }
    }
  }

  next.move_clock(0)
  @become(next)
}

pub fn Model.reject(edit self, at: Int) -> Outcome {
  if @grants[at].stage is not :pending { return :not_pending }
  @grants[at].stage = :rejected
  :done
}

pub fn Model.withdraw(edit self, at: Int) -> Outcome {
  if @grants[at].stage is not :pending { return :not_pending }
  _ = @grants.remove(at)
  :done
}

pub fn Model.end(edit self, at: Int) -> Outcome {
  if @grants[at].stage is not :live { return :not_live }
  @grants[at].stage = :ended
  :done
}

pub fn Model.lift(edit self, at: Int) -> Outcome {
  var next = copy self
  _ = next.cuts.remove(at)
  @become(next)
}

// What has expired stays so, even if the clock then goes back.
pub fn Model.move_clock(edit self, hours: Int) {
  @hour += hours
  for edit grant in @grants {
    if grant.stage is :live and grant.end_hour <= @hour { grant.stage = :expired }
  }
}

fn Model.become(edit self, take next: Model) -> Outcome {
  if all_spots().any(spot => next.holds(:acme, spot) and next.holds(:bolt, spot)) {
    return :address_taken
  }

  self = next
  :done
}
