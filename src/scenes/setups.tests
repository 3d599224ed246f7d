// Records and situations that the scenes of several subjects need.
import server/scenarios { Reply, TestClient, day, set_disk_fault, wait }
import ./calls {
  approved, ask, exclude, is_saved_as, moment_at, move_from, on_day, refusal_in, set_clock,
}

// Returns this many single addresses, all in 10.`net`.0.0/16.
pub fn hosts(net: Int, count: Int) -> List<Text> {
  List.filled_by(count, host => "10.{net}.{host / 256}.{host % 256}")
}

// Few sizes, so that totals often land on the quota, or just past it.
pub table Bulk | blocks: Int {
  one          | 1
  two          | 2
  nearly_most  | 499
  most         | 500
}

// Gives Acme 192.0.2.0/24, and asks to move it to 198.51.100.0/24 from day 4, with a day's overlap.
pub fn grant_and_move(acme: TestClient) -> (Reply, Reply) {
  held = approved(ask(acme, ["192.0.2.0/24"]))
  (held, ask(acme, ["198.51.100.0/24"], starts_at: on_day(4), replaces: move_from(held, day)))
}

pub type Start = grant | exclusion

// Books something for Acme, which changes its addresses when it starts.
pub fn book_start(acme: TestClient, kind: Start, starts_at: Moment) -> Reply {
  match kind {
    :grant => approved(ask(acme, ["198.51.100.0/24"], starts_at))
    :exclusion => exclude("acme", "192.0.2.0/25", starts_at)
  }
}

// Sets the clock to a scheduled grant's start, at a time when the job won't notice for a moment.
pub fn jump_to_start(grant: Reply) {
  wait(1s)
  set_clock(moment_at(grant, "starts_at"))
  expect is_saved_as(grant, "scheduled")
}

// Checks a refusal for something that can't be saved, and then mends the disk.
pub fn expect_overdue(refusal: Reply) {
  expect refusal_in(refusal) == (503, "expiry_overdue")
  set_disk_fault(:ok)
  wait(2m)
}
