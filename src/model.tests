// A plain model of the service, written from SPEC.md and NOTES.md. It calls none of the service's
// code, works out each host's holders afresh, and counts time in whole hours.
import ./samples { Range, fewest_blocks, host_count }

pub type Who = acme | bolt

// `path` is where the service keeps the record.
pub data ModelGrant { path: Text, who: Who, range: Range, end_hour: Int }
pub data ModelCut { path: Text, who: Who, range: Range }

pub data Model { hour: Int = 0, grants: List<ModelGrant> = [], cuts: List<ModelCut> = [] }

pub fn Model.holds(self, who: Who, host: Int) -> Bool {
  @grants.any(grant => grant.who == who and @hour < grant.end_hour and grant.range.has(host))
    and not @cuts.any(cut => cut.who == who and cut.range.has(host))
}

pub fn Model.shares_an_address(self) -> Bool {
  any host in 0..host_count { @holds(:acme, host) and @holds(:bolt, host) }
}

pub fn Model.blocks_of(self, partners: [Who]) -> List<Text> {
  fewest_blocks(List.filled_by(host_count, host => partners.any(who => @holds(who, host))))
}
