// A plain model of the service, written from SPEC.md and NOTES.md. It calls none of the service's
// code, works out each host's holders afresh, and counts time in minutes. Its clock is always
// on the hour.
import ./samples { Host, Range, fewest_ranges, host_count }

pub type Who = acme | bolt

// Each family has 32 hosts. An IPv6 host stands for a whole /66, so that blocks split and merge on
// both sides of an address's 64th bit.
pub type Family = ipv4 | ipv6

pub data Spot { family: Family, host: Host }
pub data Net { family: Family, range: Range }

pub fn Spot.address(self) -> Text {
  (subnet, quarter) = (8 + @host / 4, @host % 4)
  match @family {
    :ipv4 => "192.0.2.{@host}"
    :ipv6 if quarter == 0 => "2001:db8:1:{subnet.hex(1)}::"
    :ipv6 => "2001:db8:1:{subnet.hex(1)}:{(quarter << 14).hex(1)}::"
  }
}

// Whether both are in one /24 or /64.
fn Spot.shares_subnet(self, other: Spot) -> Bool {
  @family == other.family and (@family is :ipv4 or @host / 4 == other.host / 4)
}

pub fn Net.has(self, spot: Spot) -> Bool { spot.family == @family and @range.has(spot.host) }

pub fn Net.cidr(self) -> Text {
  first = Spot { family: @family, host: (@range.host >> @range.bits) << @range.bits }
  "{first.address()}/{(if @family is :ipv4 { 32 } else { 66 }) - @range.bits}"
}

pub fn all_spots() -> List<Spot> {
  Family.all.flat_map(family => List.filled_by(host_count, host => Spot { family, host }))
}

fn fewest_nets(is_open: fn(Spot) -> Bool) -> List<Net> {
  Family.all.flat_map(family => {
    flags = List.filled_by(host_count, host => is_open(Spot { family, host }))
    fewest_ranges(flags).map(range => Net { family, range })
  })
}

pub type Stage = pending | rejected | scheduled | live | expired | ended

// `path` is where the service keeps the record.
pub data ModelGrant {
  path: Text,
  who: Who,
  nets: List<Net>,
  start: Int?,  // as it was last asked for
  end: Int,
  replaces: ModelMove? = none,
  stage: Stage = :pending,
  approved: Int = 0,
  lifts: List<Int> = [],  // the minutes of the lifts that gave it an address back
}

fn ModelGrant.begins(self) -> Int { @start else @approved }

pub data ModelMove { path: Text, overlap_hours: Int }
pub data ModelCut { path: Text, who: Who, net: Net, start: Int, has_started: Bool }

pub data ModelVisit { who: Who, spot: Spot, minute: Int }

pub data Model {
  minute: Int = 0,
  grants: List<ModelGrant> = [],
  cuts: List<ModelCut> = [],
  visits: List<ModelVisit> = [],
}

// What a request comes to. The refusals have the names of the service's errors.
pub type Outcome =
  | done
  | not_pending
  | not_live
  | not_scheduled
  | bad_dates
  | needs_operator
  | already_ended
  | all_excluded
  | address_taken(Clash)

// The first minute at which both partners would hold some hosts, and those hosts.
pub data Clash { from: Int, spots: List<Spot> }

fn Model.opens(self, grant: ModelGrant, spot: Spot) -> Bool {
  grant.stage is :live
    and grant.nets.any(net => net.has(spot))
    and not @cuts.any(cut => cut.has_started and cut.who == grant.who and cut.net.has(spot))
}

// Whether the host is in the grant, and not cut out at this minute.
fn Model.spares(self, grant: ModelGrant, spot: Spot, minute: Int) -> Bool {
  grant.nets.any(net => net.has(spot)) and not @cuts.any(cut => {
    cut.who == grant.who and cut.net.has(spot) and (cut.has_started or cut.start <= minute)
  })
}

fn Model.will_hold(self, who: Who, spot: Spot, minute: Int) -> Bool {
  @grants.any(grant => {
    has_begun = grant.stage is :live or (grant.stage is :scheduled and grant.begins() <= minute)
    grant.who == who and has_begun and minute < grant.end and @spares(grant, spot, minute)
  })
}

// Returns the dates that are still to come, in order.
fn Model.dates(self) -> List<Int> {
  all = @grants.flat_map(grant => [grant.begins(), grant.end]) + @cuts.map(cut => cut.start)
  all.filter(minute => minute > @minute).sorted()
}

fn Model.holds(self, who: Who, spot: Spot) -> Bool {
  @grants.any(grant => grant.who == who and @opens(grant, spot))
}

pub fn Model.blocks_of(self, partners: [Who]) -> List<Text> {
  fewest_nets(spot => partners.any(who => @holds(who, spot))).map(net => net.cidr())
}

// Returns the partner that holds this host, and the block of theirs that it's in.
pub fn Model.holder_of(self, spot: Spot) -> (Who, Text)? {
  who = try Who.all.first_where(each_partner => @holds(each_partner, spot))
  nets = fewest_nets(other => @holds(who, other))
  (who, (try nets.first_where(net => net.has(spot))).cidr())
}

// Returns how many of the hosts had a holder.
pub fn Model.report(edit self, spots: [Spot]) -> Int {
  visits =
    spots.filter_map(spot => ModelVisit { who: (try @holder_of(spot)).0, spot, minute: @minute })
  @visits.extend(visits)
  visits.size
}

// Returns a live grant's verdict, and the blocks that are suggested, if any.
pub fn Model.suggestion(self, grant: ModelGrant) -> (Text, List<Text>) {
  starts = grant.lifts + [grant.approved, grant.begins()]
  if starts.any(start => @minute - start < 7 * 24 * 60) { return ("too_early", []) }
  used = all_spots().filter(spot => {
    @opens(grant, spot) and @visits.any(visit => visit.who == grant.who and visit.spot == spot)
  })

  if used.is_empty() { return ("no_traffic", []) }
  around = used.map(spot => smallest_net(used.filter(other => other.shares_subnet(spot))))
  kept = fewest_nets(spot => @opens(grant, spot) and around.any(net => net.has(spot)))

  // An IPv6 host's traffic comes from its first address, so alone in its subnet it shrinks to that.
  blocks = kept.map(net => {
    is_alone = net.family is :ipv6 and net.range.bits == 0 and around.has(net)
    if is_alone {
      "{Spot { family: :ipv6, host: net.range.host }.address()}/128"
    } else {
      net.cidr()
    }
  })

  held = fewest_nets(spot => @opens(grant, spot)).map(net => net.cidr())
  (if blocks == held { "already_tight" } else { "tighter" }, blocks)
}

fn smallest_net(spots: [Spot]) -> Net {
  Spot { family, host } = spots[0]
  nets = List.filled_by(6, bits => Net { family, range: Range { host, bits } })
  nets.first_where(net => spots.all(spot => net.has(spot))) else panic("the last has every host")
}

pub fn Model.approve(edit self, at: Int) -> Outcome {
  if @grants[at].stage is not :pending { return :not_pending }
  if @grants[at].end <= @minute { return :already_ended }
  start = max(@grants[at].start else @minute, @minute)
  if @moves_to_nothing(@grants[at], start) { return :all_excluded }

  var next = copy self
  next.grants[at].stage = :scheduled
  next.grants[at].approved = @minute
  next.tick()
  @become(next)
}

fn Model.moves_to_nothing(self, successor: ModelGrant, start: Int) -> Bool {
  successor.replaces is some(move)
    and @grants.any(grant => grant.path == move.path and grant.stage is :live)
    and not all_spots().any(spot => @spares(successor, spot, start))
}

pub fn Model.reschedule(edit self, at: Int, start: Int, by_operator: Bool) -> Outcome {
  ModelGrant { stage, end, .. } = @grants[at]
  if stage is not :scheduled { return :not_scheduled }
  if start <= @minute or end <= start { return :bad_dates }
  if @moves_to_nothing(@grants[at], start) { return :all_excluded }
  if start < @grants[at].begins() and not by_operator { return :needs_operator }

  var next = copy self
  next.grants[at].start = start
  @become(next)
}

pub fn Model.cut(edit self, path: Str, who: Who, net: Net, start: Int) {
  @cuts.push(ModelCut { path, who, net, start, has_started: start <= @minute })
}

pub fn Model.reject(edit self, at: Int) -> Outcome {
  if @grants[at].stage is not :pending { return :not_pending }
  @grants[at].stage = :rejected
  :done
}

pub fn Model.withdraw(edit self, at: Int) -> Outcome {
  if @grants[at].stage is not :pending { return :not_pending }
  _ = @grants.remove(at)
  :done
}

pub fn Model.end(edit self, at: Int) -> Outcome {
  if @grants[at].stage is not :live | :scheduled { return :not_live }
  @grants[at].stage = :ended
  :done
}

pub fn Model.lift(edit self, at: Int) -> Outcome {
  var next = copy self
  _ = next.cuts.remove(at)
  for index, grant in @grants {
    if all_spots().any(spot => next.opens(grant, spot) and not @opens(grant, spot)) {
      next.grants[index].lifts.push(@minute)
    }
  }

  @become(next)
}

// The model never stops, so it takes each date in turn. What has started, expired or been forgotten
// stays so, even if the clock then goes back.
pub fn Model.move_clock(edit self, hours: Int) {
  now = @minute + hours * 60
  while @dates().first() is some(date) and date <= now {
    @minute = date
    @tick()
  }

  @minute = now
  @visits.retain(visit => now - visit.minute < 30 * 24 * 60)
}

// Does what's due at this minute.
fn Model.tick(edit self) {
  now = @minute
  for edit cut in @cuts {
    if cut.start <= now { cut.has_started = true }
  }

  for at in 0..@grants.size {
    if @grants[at].stage is not :scheduled or now < @grants[at].begins() { continue }
    @grants[at].stage = :live
    move = (copy @grants[at].replaces) else continue
    if not all_spots().any(spot => @opens(@grants[at], spot)) { continue }
    for edit grant in @grants {
      if grant.path == move.path { grant.end = min(grant.end, now + move.overlap_hours * 60) }
    }
  }

  for edit grant in @grants {
    if grant.stage is :live and grant.end <= now { grant.stage = :expired }
  }
}

fn Model.become(edit self, take next: Model) -> Outcome {
  for from in [@minute] + next.dates() {
    spots = all_spots().filter(spot => Who.all.all(who => next.will_hold(who, spot, from)))
    if not spots.is_empty() { return :address_taken(Clash { from, spots }) }
  }

  self = next
  :done
}
