// The scenes, here and in scenes/, run the real server on a simulated network, disk and clock.
import server/access_test { Customer }
import server/request_search
import server/scenarios {
  Reply, TestClient, anonymous, checkpoint, day, kill, move_clock, power_loss, set_disk_fault,
  start, wait,
}
import server/two_worlds
import ./model { Model, ModelGrant, ModelMove, Net, Outcome, Spot, Stage, Who, all_spots }
import ./samples { Host, HostBits, Range }
import ./scenes/calls {
  add_partner, approve, approved, ask, changes_since, clash_in, end_grant, exclude, exclusion_path,
  from_now, gateway, grants_at, issue_key, lift, moment_at, move_from, new_partner, on_day,
  open_blocks, operator, path_of, refusal_in, reject, report, reschedule, texts_at, version,
  with_token, withdraw,
}
import ./scenes/setups { Start, book_start }

with scenarios

pub const operator_token = "operator-token-for-tests"
pub const gateway_token = "gateway-token-for-tests"

pub fn with_server(scene: fn()) {
  tokens = ["OPERATOR_TOKENS=olga:{operator_token}", "GATEWAY_TOKENS=edge:{gateway_token}"]
  scenarios.run(main, settings: tokens, scene)
}

test "the service doesn't start if a gateway has an operator's token" {
  tokens = ["OPERATOR_TOKENS=olga:{operator_token}", "GATEWAY_TOKENS=edge:{operator_token}"]
  scenarios.run(main, autostart: false, settings: tokens, () => {
    since = checkpoint()
    expect scenarios.start_command("").wait_for_exit(5s) == 2
    expect since.was_logged("also in OPERATOR_TOKENS")
  })
}

type Hours = Int where 0 <= it <= 2

table Term    | hours: Int {
  one_hour    | 1
  two_hours   | 2
  three_hours | 3
  week        | 168
  year        | 8_760
}

table Jump          | hours: Int {
  hour              | 1
  hour_back         | -1
  week              | 168
  week_back         | -168
  month_less_a_week | 552
}

// How far ahead something is booked.
table Lead    | hours: Int {
  passed      | 0
  one_hour    | 1
  two_hours   | 2
  three_hours | 3
  week        | 168
}

// A request is approved at once, unless it `waits` for a later step to decide on it.
data Wanted { first: Net, second: Net?, third: Net?, lead: Lead?, term: Term, waits: Bool }

// A u8 picks one of the grants or exclusions so far.
type Step =
  | grant(Who, Wanted)
  | move(u8, Wanted, Hours)
  | approve(u8)
  | reject(u8)
  | withdraw(u8)
  | reschedule(pick: u8, lead: Lead, by_operator: Bool)
  | end(u8)
  | cut(Who, Net, Lead?)
  | lift(u8)
  | traffic(Spot, List<Spot>)
  | clock(Jump)
  | restart
  | outage(Jump)

type Steps = List<Step> where it.size <= 20

fn Wanted.nets(self) -> List<Net> { [some(@first), @second, @third].filter_map(net => net) }

fn Wanted.blocks(self) -> List<Text> { @nets().map(net => net.cidr()) }

// Dates are on the half hour, so that the time that requests take makes no difference.
fn Model.date_in(self, hours: Int) -> Int { @minute + hours * 60 - 30 }

fn time_at(minute: Int) -> Moment { on_day(0) + 1m * minute }

// Returns the nearest half hour to a time in a reply, in the model's minutes.
fn minute_at(reply: Reply, path: Str) -> Int {
  (moment_at(reply, path) + 15m - on_day(0)).seconds().floor_div(30 * 60) * 30
}

// Usually picks a grant at this stage, and sometimes any, which the service may have to refuse.
fn Model.pick(self, pick: u8, stage: Stage) -> Int? {
  all = List.filled_by(@grants.size, at => at)
  suitable = all.filter(at => @grants[at].stage == stage)
  choices = if suitable.is_empty() or pick % 4 == 3 { all } else { suitable }
  if choices.is_empty() { none } else { choices[(pick / 4) % choices.size] }
}

fn record_of(grant: ModelGrant) -> Reply { operator().get(grant.path) }

fn expect_outcome(reply: Reply, success: Int, outcome: Outcome) {
  refusal = if outcome is :bad_dates { 400 } else { 409 }
  expect reply.status() == if outcome is :done { success } else { refusal }
  match outcome {
    :done => {}
    :address_taken(clash) => {
      (block, _, _) = clash_in(reply)
      expect minute_at(reply, "from") == clash.from
      nets = clash.spots.flat_map(spot => List.filled_by(6, bits => {
        Net { family: spot.family, range: Range { host: spot.host, bits } }
      }))

      expect nets.any(net => {
        net.cidr() == block and all_spots().all(spot => not net.has(spot) or clash.spots.has(spot))
      })
    }
    else => expect reply.text_at("error") == "{outcome}".trim_prefix(":")
  }
}

fn request(
  edit model: Model,
  partners: [TestClient],
  who: Who,
  wanted: Wanted,
  replaces: ModelMove?,
) {
  lead = wanted.lead?.hours else 0
  (start, end) = (model.date_in(lead), model.date_in(lead + wanted.term.hours))
  asked = ask(
    partners[Int(who)],
    wanted.blocks(),
    starts_at: wanted.lead.map(_ => time_at(start)),
    ends_at: time_at(end),
    replaces: replaces.map(move => move_from(operator().get(move.path), 1h * move.overlap_hours)),
  )

  if replaces is some(move)
      and model.grants.any(grant => grant.path == move.path and grant.stage is not :live) {
    return expect_outcome(asked, 201, :not_live)
  }

  expect asked.status() == 201
  model.grants.push(ModelGrant {
    path: path_of(asked),
    who,
    nets: wanted.nets(),
    start: if wanted.lead is none { none } else { start },
    end,
    replaces,
  })

  if not wanted.waits {
    expect_outcome(approve(asked), 200, model.approve(model.grants.size - 1))
  }
}

// Takes one step in both the service and the model.
fn take_step(edit model: Model, partners: [TestClient], step: Step) {
  match step {
    :grant(who, wanted) => request(edit model, partners, who, wanted, none)
    :move(pick, wanted, overlap_hours) => {
      ModelGrant { path, who, .. } = model.grants[model.pick(pick, :live) else return]
      request(edit model, partners, who, wanted, ModelMove { path, overlap_hours })
    }
    :approve(pick) => {
      at = model.pick(pick, :pending) else return
      reply = approve(record_of(model.grants[at]))
      expect_outcome(reply, 200, model.approve(at))
    }
    :reject(pick) => {
      at = model.pick(pick, :pending) else return
      reply = reject(record_of(model.grants[at]))
      expect_outcome(reply, 200, model.reject(at))
    }
    :withdraw(pick) => {
      at = model.pick(pick, :pending) else return
      reply = withdraw(partners[Int(model.grants[at].who)], record_of(model.grants[at]))
      expect_outcome(reply, 204, model.withdraw(at))
    }
    :reschedule(pick, lead, by_operator) => {
      at = model.pick(pick, :scheduled) else return
      start = model.date_in(lead.hours)
      caller = if by_operator { operator() } else { partners[Int(model.grants[at].who)] }
      reply = reschedule(caller, record_of(model.grants[at]), time_at(start))
      expect_outcome(reply, 200, model.reschedule(at, start, by_operator))
    }
    :end(pick) => {
      at = model.pick(pick, if pick % 4 == 0 { :scheduled } else { :live }) else return
      reply = end_grant(partners[Int(model.grants[at].who)], record_of(model.grants[at]))
      expect_outcome(reply, 200, model.end(at))
    }
    :cut(who, net, lead) => {
      start = lead.map(ahead => model.date_in(ahead.hours))
      cut = exclude(who.name, net.cidr(), starts_at: start.map(time_at))
      model.cut(exclusion_path(who.name, cut), who, net, start else model.minute)
    }
    :lift(pick) => {
      if model.cuts.is_empty() { return }
      at = pick % model.cuts.size
      reply = operator().delete(model.cuts[at].path)
      expect_outcome(reply, 204, model.lift(at))
    }
    :traffic(first, others) => {
      spots = [first] + others
      receipt = report(spots.map(spot => spot.address()))
      expect receipt.int_at("recorded") == model.report(spots)
      expect receipt.int_at("ignored") == spots.size - receipt.int_at("recorded")
      expect_same_holder(model, first)
    }
    :clock(jump) | :outage(jump) => {
      visits = model.visits.size
      if step is :outage(_) { kill() }
      move_clock(1h * jump.hours)
      if step is :outage(_) { start([]) }
      model.move_clock(jump.hours)

      // Nothing waits for the job that forgets traffic, as reads do for an expiry.
      if model.visits.size < visits { wait(5s) }
    }
    :restart => {
      power_loss()
      start([])
    }
  }
}

// `lists` has the list at each version so far.
fn expect_same_lists(model: Model, edit lists: Map<Text, List<Text>>) {
  list = model.blocks_of(Who.all)
  expect open_blocks() == list
  for who in Who.all {
    held = operator().get("/partners/{who.name}/addresses")
    expect texts_at(held, "blocks") == model.blocks_of([who])
  }

  // A version that a gateway has seen never comes to mean another list.
  expect lists.get_or_insert(version(), list) == list
  for earlier, had in lists {
    added = list.filter(block => not had.has(block))
    expect changes_since(earlier) == (added, had.filter(block => not list.has(block)))
  }
}

fn paths_and_stages(grants: [ModelGrant]) -> List<(Text, Text)> {
  grants.map(grant => (copy grant.path, "{grant.stage.name}"))
}

fn expect_same_grants(model: Model) {
  pending = model.grants.filter(grant => grant.stage is :pending)
  expect grants_at("/requests") == paths_and_stages(pending)
  for who in Who.all {
    own = model.grants.filter(grant => grant.who == who)
    expect grants_at("/partners/{who.name}/grants") == paths_and_stages(own).reversed()
  }

  for grant in model.grants.filter(each_grant => each_grant.stage is not :ended) {
    shown = record_of(grant)
    expect minute_at(shown, "ends_at") == grant.end
    if grant.start is some(start) { expect minute_at(shown, "starts_at") == start }
  }
}

fn expect_same_holder(model: Model, spot: Spot) {
  reply = operator().get("/addresses/{spot.address()}")
  if model.holder_of(spot) is some((who, block)) {
    expect reply.text_at("partner") == who.name and reply.text_at("block") == block
  } else {
    expect reply.status() == 404
  }
}

fn expect_same_suggestions(model: Model, partners: [TestClient]) {
  for grant in model.grants.filter(each_grant => each_grant.stage is :live) {
    reply = partners[Int(grant.who)].get("{grant.path}/suggestion")
    (verdict, blocks) = model.suggestion(grant)
    expect reply.text_at("verdict") == verdict
    if not blocks.is_empty() { expect texts_at(reply, "blocks") == blocks }
  }
}

fn compare_with_model(steps: [Step]) {
  with_server(() => {
    partners = Who.all.map(who => new_partner(who.name))
    var model = Model {}, lists = Map<Text, List<Text>>()
    lists[version()] = []
    for step in steps {
      take_step(edit model, partners, step)
      expect_same_lists(model, edit lists)
      expect_same_grants(model)
      expect_same_suggestions(model, partners)
    }

    for spot in all_spots() { expect_same_holder(model, spot) }
  })
}

test "the service agrees with a plain model, and so do its changes since every version" (
  steps: Steps,
) {
  set_time_limit(120s)
  compare_with_model(steps)
}

// Gives a partner one half of each family's hosts, for a year.
fn grant_halves(who: Who, host: Host) -> Step {
  range = Range { host, bits: 4 }
  (first, second) = (Net { family: :ipv4, range }, Net { family: :ipv6, range })
  :grant(who, Wanted { first, second, third: none, lead: none, term: :year, waits: false })
}

// Drawn steps seldom get as far as a suggestion by themselves.
test "from week-old grants with traffic, the service agrees with a plain model" (
  traffic: [Spot; 8],
  steps: Steps,
) {
  set_time_limit(120s)
  opening: List<Step> = [
    grant_halves(:acme, 0),
    grant_halves(:bolt, 16),
    :traffic(traffic[0], copy traffic[1..]),
    :clock(:week),
  ]
  compare_with_model(opening + steps)
}

fn in_ipv4(range: Range) -> Net { Net { family: :ipv4, range } }

fn for_a_year(ranges: [Range; 2]) -> Wanted {
  (first, second) = (in_ipv4(ranges[0]), in_ipv4(ranges[1]))
  Wanted { first, second, third: none, lead: none, term: :year, waits: false }
}

fn cuts_from_acme(ranges: [Range]) -> List<Step> {
  ranges.map(range => Step.cut(:acme, in_ipv4(range), none))
}

test "on a move among exclusions, the service agrees with a plain model" (
  cuts: [Range; 4],
  target: [Range; 2],
  overlap: Hours,
) {
  set_time_limit(120s)
  move: List<Step> = [
    grant_halves(:acme, 0),
    :move(0, for_a_year(target), overlap),
    :lift(0),
    :approve(0),
  ]
  compare_with_model(cuts_from_acme(cuts) + move)
}

test "as exclusions are lifted from week-old grants, the service agrees with a plain model" (
  cuts: [Range; 3],
  grants: [[Range; 2]; 2],
  jumps: [Jump; 3],
) {
  set_time_limit(120s)
  var steps = cuts_from_acme(cuts) + grants.map(ranges => Step.grant(:acme, for_a_year(ranges)))
  steps.push(:clock(:week))
  for jump in jumps { steps.append([:lift(0), :clock(jump)]) }
  compare_with_model(steps)
}

// A few wide blocks, so that bookings often clash, touch or are cut out.
table Plot | host: Host | bits: HostBits {
  whole    | 0          | 5
  lower    | 0          | 4
  upper    | 16         | 4
  corner   | 0          | 3
}

fn Plot.net(self) -> Net { in_ipv4(Range { host: @host, bits: @bits }) }

fn Plot.wanted(self, lead: Lead?, term: Term) -> Wanted {
  Wanted { first: @net(), second: none, third: none, lead, term, waits: false }
}

type BookingStep =
  | grant(Who, Plot, Lead?, Term)
  | move(u8, Plot, Lead, Term, Hours)
  | reschedule(pick: u8, lead: Lead, by_operator: Bool)
  | cut(Who, Plot, Lead)
  | lift(u8)
  | end(u8)
  | hour

test "as bookings clash and fall due, the service agrees with a plain model" (
  drawn: [BookingStep; 12],
  outage: Jump,
) {
  set_time_limit(120s)
  steps = drawn[..].map(step => match step {
    :grant(who, plot, lead, term) => Step.grant(who, plot.wanted(lead, term))
    :move(pick, plot, lead, term, overlap) => Step.move(pick, plot.wanted(lead, term), overlap)
    :reschedule(pick, lead, by_operator) => Step.reschedule(pick, lead, by_operator)
    :cut(who, plot, lead) => Step.cut(who, plot.net(), lead)
    :lift(pick) => Step.lift(pick)
    :end(pick) => Step.end(pick)
    :hour => Step.clock(:hour)
  })

  opening: List<Step> = [:grant(:acme, Plot.lower.wanted(none, :week))]
  compare_with_model(opening + steps + [:outage(outage), :clock(:hour), :outage(:week)])
}

// Drawn steps seldom have a move fall due in an outage, or lift a cut that a booking relies on.
test "on moves and cuts that fall due in an outage, the service agrees with a plain model" (
  moves: [(Plot, Lead, Term, Hours); 2],
  cuts: [(Plot, Lead); 2],
) {
  set_time_limit(120s)
  var steps: List<Step> = [:grant(:acme, Plot.whole.wanted(none, :year))]
  for (plot, lead, term, overlap) in moves {
    steps.push(:move(0, plot.wanted(lead, term), overlap))
  }

  for (plot, lead) in cuts { steps.push(:cut(:acme, plot.net(), lead)) }
  compare_with_model(steps + [:outage(:week), :outage(:week_back)])
}

test "on lifts around booked handovers, the service agrees with a plain model" (
  cuts: [(Plot, Lead); 3],
  bookings: [(Plot, Lead, Term); 3],
  picks: [u8; 3],
) {
  set_time_limit(120s)
  var steps: List<Step> = [:grant(:acme, Plot.whole.wanted(none, :year))]
  for (plot, lead) in cuts { steps.push(:cut(:acme, plot.net(), lead)) }
  for (plot, lead, term) in bookings { steps.push(:grant(:bolt, plot.wanted(lead, term))) }
  for pick in picks { steps.append([:lift(pick), :clock(:hour)]) }
  compare_with_model(steps + [:clock(:week)])
}

// Acme has a move and a grant a week ahead, so that most of the drawn grants come before them.
test "as starts move among other bookings, the service agrees with a plain model" (
  target: Plot,
  grants: [(Who, Plot, Lead, Term); 3],
  cut: (Plot, Lead),
  changes: [(u8, Lead, Bool); 6],
  jump: Jump,
) {
  set_time_limit(120s)
  var steps: List<Step> = [
    :grant(:acme, Plot.lower.wanted(none, :year)),
    :move(0, target.wanted(:week, :week), 1),
    :grant(:acme, Plot.upper.wanted(:week, :year)),
    :cut(:acme, cut.0.net(), cut.1),
  ]
  for (who, plot, lead, term) in grants { steps.push(:grant(who, plot.wanted(lead, term))) }
  for done, (pick, lead, by_operator) in changes {
    if done == 4 { steps.push(:clock(jump)) }
    steps.push(:reschedule(pick, lead, by_operator))
  }

  compare_with_model(steps + [:clock(:hour), :clock(:hour), :outage(:week)])
}

type DiskState = ok | slow | full

// Nothing reads the list first here, since that would wait for the job on the records' behalf.
test "whatever the disk does, a grant's record agrees with a plain model or gets 503" (
  grants: [(Who, Plot, Lead?, Term); 3],
  move: (Plot, Lead, Hours),
  disk: DiskState,
  reads: [(Hours, u8?); 4],
) {
  set_time_limit(120s)
  with_server(() => {
    partners = Who.all.map(who => new_partner(who.name))
    var model = Model {}
    for (who, plot, lead, term) in grants {
      take_step(edit model, partners, :grant(who, plot.wanted(lead, term)))
    }

    take_step(edit model, partners, :move(0, move.0.wanted(move.1, :week), move.2))
    _ = open_blocks()
    if disk is :slow { set_disk_fault(:slow(1s), optional: true) }
    if disk is :full { set_disk_fault(:full, optional: true) }
    for (hours, pick) in reads {
      move_clock(1h * hours)
      model.move_clock(hours)
      own = model.grants.filter(grant => grant.who == model.grants[0].who).reversed()
      shown = if pick is some(number) { [own[number % own.size]] } else { own }
      path = if pick is none { "/partners/{own[0].who.name}/grants" } else { shown[0].path }
      reply = partners[Int(own[0].who)].get(path)
      if disk is :full and reply.status() == 503 {
        expect refusal_in(reply) == (503, "expiry_overdue")
        continue
      }

      for at, grant in shown {
        expect reply.text_at(if pick is none { "grants.{at}.status" } else { "status" })
          == grant.stage.name
      }
    }
  })
}

// Returns a block that's different for each of the access test's partners.
fn block_for(name: Str, number: Int) -> Text {
  "10.{name.bytes.sum(byte => Int(byte)) % 256}.{number}.0/24"
}

fn set_up_customer(name: Str) -> Customer {
  partner = new_partner(name)
  _ = ask(partner, [block_for(name, 0)], ends_at: from_now(day))
  grant = approved(ask(partner, [block_for(name, 1)], ends_at: from_now(day)))
  _ = ask(partner, [block_for(name, 3)], ends_at: on_day(7), replaces: move_from(grant, 1h))
  booked = approved(ask(partner, [block_for(name, 4)], starts_at: on_day(1)))
  _ = reschedule(partner, booked, on_day(1))
  expect exclude(name, block_for(name, 5), starts_at: on_day(1)).status() == 201
  address = block_for(name, 1).trim_suffix("/24")
  _ = operator().get("/addresses/{address}")
  _ = report([address])
  expect exclude(name, block_for(name, 2), reason: "{name} sold it").status() == 201
  _ = gateway().get("/allowlist/changes?since=0")
  spare = issue_key(name)
  revoke = operator().new_request("DELETE", "/partners/{name}/keys/{spare.text_at("id")}", "")
  Customer {
    people: [partner],
    staff: [operator(), gateway()],
    refused: [(gateway(), "/* except /allowlist/* /traffic /healthz")],
    staff_only: [
      "GET POST /partners",
      "POST DELETE /partners/:partner/keys/*",
      "POST DELETE /partners/:partner/exclusions/*",
      "/requests",
      "/traffic",
      "/allowlist/*",
      "/addresses/*",
      "/partners/:partner/grants/:id/approve",
      "/partners/:partner/grants/:id/reject",
    ],
    leavers: [(with_token(name, spare.text_at("key")), revoke)],
  }
}

// This finds each route by itself, and fails if one partner can see or change another's records.
test "each route keeps partners apart" {
  set_time_limit(5m)

  // Anyone may ask for any block, even one that another partner has, since ranges change hands.
  // The items of a list have no name, so they're the input "".
  asks_for_blocks = access_test.Exception.shared_input("POST /partners/:partner/grants", "")
  access_test.run(with_server, set_up_customer, [asks_for_blocks])
}

type Secret = request | grant | booking | rejection | ended_grant | exclusion | traffic | key

// Gives Acme a record that Bolt mustn't learn of. Its addresses are among those that Bolt asks for,
// or next to those that Bolt holds.
fn make_secret(acme: TestClient, secret: Secret, earlier: Reply) -> Reply {
  blocks: List<Text> = ["192.0.2.128/26", "2001:db8:1::/48"]
  match secret {
    :request => ask(acme, blocks)
    :grant => approved(ask(acme, blocks))
    :booking => approved(ask(acme, blocks, starts_at: on_day(30)))
    :rejection => reject(ask(acme, blocks))
    :ended_grant => end_grant(acme, earlier)
    :exclusion => exclude("acme", "192.0.2.0/24")
    :traffic => report(["192.0.2.65", "192.0.2.127"])
    :key => issue_key("acme")
  }
}

// Bolt's replies have to be the same, byte for byte, with and without each of Acme's records.
test "a partner can't tell what records another has, by a count, an order or a refusal" {
  set_time_limit(5m)
  secret = each(Secret.all)
  two_worlds.run(with_server, worlds => {
    (acme, bolt) = (new_partner("acme"), new_partner("bolt"))
    theirs = approved(ask(acme, ["192.0.2.64/26"]))
    ours = approved(ask(bolt, ["192.0.2.0/26", "2001:db8::/48"]))
    booked = ["192.0.2.64/26", "192.0.2.128/26"].map(block => {
      approved(ask(bolt, [block], starts_at: on_day(100), ends_at: on_day(120)))
    })

    expect exclude("bolt", "192.0.2.0/30").status() == 201
    _ = report(["192.0.2.9"])
    move_clock(day * 7)

    _ = worlds.secretly(
      owner: acme,
      outsiders: [bolt, anonymous()],
      () => make_secret(acme, secret, theirs),
    )

    _ = ask(bolt, ["192.0.2.0/24", "2001:db8::/32"])
    _ = ask(bolt, ["192.0.2.128/26"], replaces: move_from(ours, 1h))
    _ = ask(bolt, ["192.0.2.64/26"], replaces: move_from(theirs, 1h))
    for grant in booked {
      for starts_at in [on_day(110), on_day(7) + 1h] { _ = reschedule(bolt, grant, starts_at) }
    }

    worlds.also_get([
      "/partners/bolt/grants?limit=1",
      "{path_of(ours)}/suggestion",
      "{path_of(theirs)}/suggestion",
    ])
  })
}

// On a full disk no expiry gets saved, so any route that waits for one shows it. Both worlds have
// the same number of requests, since the library's `x-request-id` on a 5xx counts them.
test "no route tells a partner that another's grant has reached its end date" {
  set_time_limit(5m)
  two_worlds.run(with_server, worlds => {
    (acme, bolt) = (new_partner("acme"), new_partner("bolt"))
    (ours, waiting) =
      (approved(ask(bolt, ["192.0.2.0/26"])), ask(bolt, ["10.0.0.1"], ends_at: from_now(day)))
    _ = report(["192.0.2.1"])
    (cut, key) = (exclude("bolt", "192.0.2.0/30"), issue_key("bolt").text_at("id"))
    _ = worlds.secretly_either(
      owner: operator(),
      outsiders: [bolt],
      () => approved(ask(acme, ["192.0.2.64/26"], ends_at: from_now(day))),
      () => approved(ask(acme, ["192.0.2.64/26"])),
    )

    set_disk_fault(:full)
    move_clock(day * 7)
    _ = ask(bolt, ["192.0.2.0/24"])
    _ = reject(waiting, caller: bolt)
    _ = reschedule(bolt, waiting, on_day(10))
    _ = end_grant(bolt, ours)
    for path in [path_of(waiting), exclusion_path("bolt", cut), "/partners/bolt/keys/{key}"] {
      _ = bolt.delete(path)
    }
  })
}

test "no route tells a partner that another's grant or exclusion has reached its start" {
  set_time_limit(5m)
  kind = each(Start.all)
  two_worlds.run(with_server, worlds => {
    (acme, bolt) = (new_partner("acme"), new_partner("bolt"))
    ours = approved(ask(bolt, ["10.0.0.0/24"]))
    booked = approved(ask(bolt, ["10.0.1.0/24"], starts_at: on_day(30)))
    _ = report(["10.0.0.1"])
    (cut, key) = (exclude("bolt", "10.0.0.0/30"), issue_key("bolt").text_at("id"))
    _ = worlds.secretly_either(
      owner: operator(),
      outsiders: [bolt],
      () => book_start(acme, kind, on_day(1)),
      () => book_start(acme, kind, on_day(80)),
    )

    set_disk_fault(:full)
    move_clock(day * 7)
    _ = ask(bolt, ["198.51.100.0/24"], starts_at: on_day(10))
    _ = ask(bolt, ["198.51.100.0/24"], replaces: move_from(ours, 1h))
    for days in [20, 40] { _ = reschedule(bolt, booked, on_day(days)) }
    for action in ["reject", "end"] { _ = bolt.post("{path_of(booked)}/{action}", "") }
    for path in [path_of(booked), exclusion_path("bolt", cut), "/partners/bolt/keys/{key}"] {
      _ = bolt.delete(path)
    }
  })
}

// While the clock is behind, the store's own ids count up from the last one, whoever that was for.
test "a partner's ids don't count another's records, even while the clock is behind" {
  set_time_limit(5m)
  two_worlds.run(with_server, worlds => {
    (acme, bolt) = (new_partner("acme"), new_partner("bolt"))
    _ = approved(ask(bolt, ["192.0.2.0/26"]))
    _ = report(["192.0.2.1"])
    move_clock(-1h)
    _ = worlds.secretly(owner: acme, outsiders: [bolt], () => ask(acme, ["198.51.100.0/24"]))
    _ = reschedule(bolt, ask(bolt, ["192.0.2.0/24"]), on_day(1))
    expect exclude("bolt", "192.0.2.0/30").status() == 201
    _ = issue_key("bolt")
  })
}

test "a partner can't tell whether another exists" {
  set_time_limit(5m)
  two_worlds.run(with_server, worlds => {
    bolt = new_partner("bolt")
    _ = approved(ask(bolt, ["192.0.2.0/26"]))
    _ = report(["192.0.2.1"])
    _ = worlds.secretly(
      owner: operator(),
      outsiders: [bolt, anonymous()],
      () => add_partner(operator(), "acme"),
    )
    asked = ask(bolt, ["192.0.2.0/24"])
    for outsider in [bolt, anonymous()] {
      _ = reschedule(outsider, asked, on_day(1))
      _ = outsider.post("/traffic", `{"addresses":["192.0.2.1"]}`)
    }

    worlds.also_get(["/partners/acme", "/partners/acme/grants", "/partners/acme/addresses"])
  })
}

// This sends thousands of generated requests, and fails if one breaks a rule or gets a 500.
test "no sequence of requests breaks a rule" (seed: request_search.Seed) {
  request_search.run(with_server, seed, set_up_customer)
}
