// Generated steps, on which the service has to agree with the plain model.
import server/scenarios { move_clock, set_disk_fault }
import ../main { with_server }
import ../model { Model, Net, Spot, Who }
import ../samples { Host, HostBits, Range }
import ./calls { lift, new_partner, open_blocks, refusal_in, reschedule }
import ./model_driver {
  Hours, Jump, Lead, Step, Steps, Term, Wanted, compare_with_model, take_step,
}

with scenarios

test "the service agrees with a plain model, and so do its changes since every version" (
  steps: Steps,
) {
  set_time_limit(120s)
  compare_with_model(steps)
}

// Gives a partner one half of each family's hosts, for a year.
fn grant_halves(who: Who, host: Host) -> Step {
  range = Range { host, bits: 4 }
  (first, second) = (Net { family: :ipv4, range }, Net { family: :ipv6, range })
  :grant(who, Wanted { first, second, third: none, lead: none, term: :year, waits: false })
}

// Drawn steps seldom get as far as a suggestion by themselves.
test "from week-old grants with traffic, the service agrees with a plain model" (
  traffic: [Spot; 8],
  steps: Steps,
) {
  set_time_limit(120s)
  opening: List<Step> = [
    grant_halves(:acme, 0),
    grant_halves(:bolt, 16),
    :traffic(traffic[0], copy traffic[1..]),
    :clock(:week),
  ]
  compare_with_model(opening + steps)
}

fn in_ipv4(range: Range) -> Net { Net { family: :ipv4, range } }

fn for_a_year(ranges: [Range; 2]) -> Wanted {
  (first, second) = (in_ipv4(ranges[0]), in_ipv4(ranges[1]))
  Wanted { first, second, third: none, lead: none, term: :year, waits: false }
}

fn cuts_from_acme(ranges: [Range]) -> List<Step> {
  ranges.map(range => Step.cut(:acme, in_ipv4(range), none))
}

test "on a move among exclusions, the service agrees with a plain model" (
  cuts: [Range; 4],
  target: [Range; 2],
  overlap: Hours,
) {
  set_time_limit(120s)
  move: List<Step> = [
    grant_halves(:acme, 0),
    :move(0, for_a_year(target), overlap),
    :lift(0),
    :approve(0),
  ]
  compare_with_model(cuts_from_acme(cuts) + move)
}

test "as exclusions are lifted from week-old grants, the service agrees with a plain model" (
  cuts: [Range; 3],
  grants: [[Range; 2]; 2],
  jumps: [Jump; 3],
) {
  set_time_limit(120s)
  var steps = cuts_from_acme(cuts) + grants.map(ranges => Step.grant(:acme, for_a_year(ranges)))
  steps.push(:clock(:week))
  for jump in jumps { steps.append([:lift(0), :clock(jump)]) }
  compare_with_model(steps)
}

// A few wide blocks, so that bookings often clash, touch or are cut out.
table Plot | host: Host | bits: HostBits {
  whole    | 0          | 5
  lower    | 0          | 4
  upper    | 16         | 4
  corner   | 0          | 3
}

fn Plot.net(self) -> Net { in_ipv4(Range { host: @host, bits: @bits }) }

fn Plot.wanted(self, lead: Lead?, term: Term) -> Wanted {
  Wanted { first: @net(), second: none, third: none, lead, term, waits: false }
}

type BookingStep =
  | grant(Who, Plot, Lead?, Term)
  | move(u8, Plot, Lead, Term, Hours)
  | reschedule(pick: u8, lead: Lead, by_operator: Bool)
  | cut(Who, Plot, Lead)
  | lift(u8)
  | end(u8)
  | hour

test "as bookings clash and fall due, the service agrees with a plain model" (
  drawn: [BookingStep; 12],
  outage: Jump,
) {
  set_time_limit(120s)
  steps = drawn[..].map(step => match step {
    :grant(who, plot, lead, term) => Step.grant(who, plot.wanted(lead, term))
    :move(pick, plot, lead, term, overlap) => Step.move(pick, plot.wanted(lead, term), overlap)
    :reschedule(pick, lead, by_operator) => Step.reschedule(pick, lead, by_operator)
    :cut(who, plot, lead) => Step.cut(who, plot.net(), lead)
    :lift(pick) => Step.lift(pick)
    :end(pick) => Step.end(pick)
    :hour => Step.clock(:hour)
  })

  opening: List<Step> = [:grant(:acme, Plot.lower.wanted(none, :week))]
  compare_with_model(opening + steps + [:outage(outage), :clock(:hour), :outage(:week)])
}

// Drawn steps seldom have a move fall due in an outage, or lift a cut that a booking relies on.
test "on moves and cuts that fall due in an outage, the service agrees with a plain model" (
  moves: [(Plot, Lead, Term, Hours); 2],
  cuts: [(Plot, Lead); 2],
) {
  set_time_limit(120s)
  var steps: List<Step> = [:grant(:acme, Plot.whole.wanted(none, :year))]
  for (plot, lead, term, overlap) in moves {
    steps.push(:move(0, plot.wanted(lead, term), overlap))
  }

  for (plot, lead) in cuts { steps.push(:cut(:acme, plot.net(), lead)) }
  compare_with_model(steps + [:outage(:week), :outage(:week_back)])
}

test "on lifts around booked handovers, the service agrees with a plain model" (
  cuts: [(Plot, Lead); 3],
  bookings: [(Plot, Lead, Term); 3],
  picks: [u8; 3],
) {
  set_time_limit(120s)
  var steps: List<Step> = [:grant(:acme, Plot.whole.wanted(none, :year))]
  for (plot, lead) in cuts { steps.push(:cut(:acme, plot.net(), lead)) }
  for (plot, lead, term) in bookings { steps.push(:grant(:bolt, plot.wanted(lead, term))) }
  for pick in picks { steps.append([:lift(pick), :clock(:hour)]) }
  compare_with_model(steps + [:clock(:week)])
}

// Acme has a move and a grant a week ahead, so that most of the drawn grants come before them.
test "as starts move among other bookings, the service agrees with a plain model" (
  target: Plot,
  grants: [(Who, Plot, Lead, Term); 3],
  cut: (Plot, Lead),
  changes: [(u8, Lead, Bool); 6],
  jump: Jump,
) {
  set_time_limit(120s)
  var steps: List<Step> = [
    :grant(:acme, Plot.lower.wanted(none, :year)),
    :move(0, target.wanted(:week, :week), 1),
    :grant(:acme, Plot.upper.wanted(:week, :year)),
    :cut(:acme, cut.0.net(), cut.1),
  ]
  for (who, plot, lead, term) in grants { steps.push(:grant(who, plot.wanted(lead, term))) }
  for done, (pick, lead, by_operator) in changes {
    if done == 4 { steps.push(:clock(jump)) }
    steps.push(:reschedule(pick, lead, by_operator))
  }

  compare_with_model(steps + [:clock(:hour), :clock(:hour), :outage(:week)])
}

type DiskState = ok | slow | full

// Nothing reads the list first here, since that would wait for the job on the records' behalf.
test "whatever the disk does, a grant's record agrees with a plain model or gets 503" (
  grants: [(Who, Plot, Lead?, Term); 3],
  move: (Plot, Lead, Hours),
  disk: DiskState,
  reads: [(Hours, u8?); 4],
) {
  set_time_limit(120s)
  with_server(() => {
    partners = Who.all.map(who => new_partner(who.name))
    var model = Model {}
    for (who, plot, lead, term) in grants {
      take_step(edit model, partners, :grant(who, plot.wanted(lead, term)))
    }

    take_step(edit model, partners, :move(0, move.0.wanted(move.1, :week), move.2))
    _ = open_blocks()
    if disk is :slow { set_disk_fault(:slow(1s), optional: true) }
    if disk is :full { set_disk_fault(:full, optional: true) }
    for (hours, pick) in reads {
      move_clock(1h * hours)
      model.move_clock(hours)
      own = model.grants.filter(grant => grant.who == model.grants[0].who).reversed()
      shown = if pick is some(number) { [own[number % own.size]] } else { own }
      path = if pick is none { "/partners/{own[0].who.name}/grants" } else { shown[0].path }
      reply = partners[Int(own[0].who)].get(path)
      if disk is :full and reply.status() == 503 {
        expect refusal_in(reply) == (503, "expiry_overdue")
        continue
      }

      for at, grant in shown {
        expect reply.text_at(if pick is none { "grants.{at}.status" } else { "status" })
          == grant.stage.name
      }
    }
  })
}
