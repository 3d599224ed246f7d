// Takes each step in both the service and the plain model, and compares what they then show.
import server/scenarios { Reply, TestClient, kill, move_clock, power_loss, start, wait }
import ../main { with_server }
import ../model { Model, ModelGrant, ModelMove, Net, Outcome, Spot, Stage, Who, all_spots }
import ../samples { Range }
import ./calls {
  approve, ask, changes_since, clash_in, end_grant, exclude, exclusion_path, grants_at, lift,
  moment_at, move_from, new_partner, on_day, open_blocks, operator, path_of, reject, report,
  reschedule, texts_at, version, withdraw,
}

pub type Hours = Int where 0 <= it <= 2

pub table Term | hours: Int {
  one_hour     | 1
  two_hours    | 2
  three_hours  | 3
  week         | 168
  year         | 8_760
}

pub table Jump      | hours: Int {
  hour              | 1
  hour_back         | -1
  week              | 168
  week_back         | -168
  month_less_a_week | 552
}

// How far ahead something is booked.
pub table Lead | hours: Int {
  passed       | 0
  one_hour     | 1
  two_hours    | 2
  three_hours  | 3
  week         | 168
}

// A request is approved at once, unless it `waits` for a later step to decide on it.
pub data Wanted { first: Net, second: Net?, third: Net?, lead: Lead?, term: Term, waits: Bool }

// A u8 picks one of the grants or exclusions so far.
pub type Step =
  | grant(Who, Wanted)
  | move(u8, Wanted, Hours)
  | approve(u8)
  | reject(u8)
  | withdraw(u8)
  | reschedule(pick: u8, lead: Lead, by_operator: Bool)
  | end(u8)
  | cut(Who, Net, Lead?)
  | lift(u8)
  | traffic(Spot, List<Spot>)
  | clock(Jump)
  | restart
  | outage(Jump)

pub type Steps = List<Step> where it.size <= 20

fn Wanted.nets(self) -> List<Net> { [some(@first), @second, @third].filter_map(net => net) }

fn Wanted.blocks(self) -> List<Text> { @nets().map(net => net.cidr()) }

// Dates are on the half hour, so that the time that requests take makes no difference.
fn Model.date_in(self, hours: Int) -> Int { @minute + hours * 60 - 30 }

fn time_at(minute: Int) -> Moment { on_day(0) + 1m * minute }

// Returns the nearest half hour to a time in a reply, in the model's minutes.
fn minute_at(reply: Reply, path: Str) -> Int {
  (moment_at(reply, path) + 15m - on_day(0)).seconds().floor_div(30 * 60) * 30
}

// Usually picks a grant at this stage, and sometimes any, which the service may have to refuse.
fn Model.pick(self, pick: u8, stage: Stage) -> Int? {
  all = List.filled_by(@grants.size, at => at)
  suitable = all.filter(at => @grants[at].stage == stage)
  choices = if suitable.is_empty() or pick % 4 == 3 { all } else { suitable }
  if choices.is_empty() { none } else { choices[(pick / 4) % choices.size] }
}

fn record_of(grant: ModelGrant) -> Reply { operator().get(grant.path) }

fn expect_outcome(reply: Reply, success: Int, outcome: Outcome) {
  refusal = if outcome is :bad_dates { 400 } else { 409 }
  expect reply.status() == if outcome is :done { success } else { refusal }
  match outcome {
    :done => {}
    :address_taken(clash) => {
      (block, _, _) = clash_in(reply)
      expect minute_at(reply, "from") == clash.from
      nets = clash.spots.flat_map(spot => List.filled_by(6, bits => {
        Net { family: spot.family, range: Range { host: spot.host, bits } }
      }))

      expect nets.any(net => {
        net.cidr() == block and all_spots().all(spot => not net.has(spot) or clash.spots.has(spot))
      })
    }
    else => expect reply.text_at("error") == "{outcome}".trim_prefix(":")
  }
}

pub fn request(
  edit model: Model,
  partners: [TestClient],
  who: Who,
  wanted: Wanted,
  replaces: ModelMove?,
) {
  lead = wanted.lead?.hours else 0
  (start, end) = (model.date_in(lead), model.date_in(lead + wanted.term.hours))
  asked = ask(
    partners[Int(who)],
    wanted.blocks(),
    starts_at: wanted.lead.map(_ => time_at(start)),
    ends_at: time_at(end),
    replaces: replaces.map(move => move_from(operator().get(move.path), 1h * move.overlap_hours)),
  )

  if replaces is some(move)
      and model.grants.any(grant => grant.path == move.path and grant.stage is not :live) {
    return expect_outcome(asked, 201, :not_live)
  }

  expect asked.status() == 201
  model.grants.push(ModelGrant {
    path: path_of(asked),
    who,
    nets: wanted.nets(),
    start: if wanted.lead is none { none } else { start },
    end,
    replaces,
  })

  if not wanted.waits {
    expect_outcome(approve(asked), 200, model.approve(model.grants.size - 1))
  }
}

// Takes one step in both the service and the model.
pub fn take_step(edit model: Model, partners: [TestClient], step: Step) {
  match step {
    :grant(who, wanted) => request(edit model, partners, who, wanted, none)
    :move(pick, wanted, overlap_hours) => {
      ModelGrant { path, who, .. } = model.grants[model.pick(pick, :live) else return]
      request(edit model, partners, who, wanted, ModelMove { path, overlap_hours })
    }
    :approve(pick) => {
      at = model.pick(pick, :pending) else return
      reply = approve(record_of(model.grants[at]))
      expect_outcome(reply, 200, model.approve(at))
    }
    :reject(pick) => {
      at = model.pick(pick, :pending) else return
      reply = reject(record_of(model.grants[at]))
      expect_outcome(reply, 200, model.reject(at))
    }
    :withdraw(pick) => {
      at = model.pick(pick, :pending) else return
      reply = withdraw(partners[Int(model.grants[at].who)], record_of(model.grants[at]))
      expect_outcome(reply, 204, model.withdraw(at))
    }
    :reschedule(pick, lead, by_operator) => {
      at = model.pick(pick, :scheduled) else return
      start = model.date_in(lead.hours)
      caller = if by_operator { operator() } else { partners[Int(model.grants[at].who)] }
      reply = reschedule(caller, record_of(model.grants[at]), time_at(start))
      expect_outcome(reply, 200, model.reschedule(at, start, by_operator))
    }
    :end(pick) => {
      at = model.pick(pick, if pick % 4 == 0 { :scheduled } else { :live }) else return
      reply = end_grant(partners[Int(model.grants[at].who)], record_of(model.grants[at]))
      expect_outcome(reply, 200, model.end(at))
    }
    :cut(who, net, lead) => {
      start = lead.map(ahead => model.date_in(ahead.hours))
      cut = exclude(who.name, net.cidr(), starts_at: start.map(time_at))
      model.cut(exclusion_path(who.name, cut), who, net, start else model.minute)
    }
    :lift(pick) => {
      if model.cuts.is_empty() { return }
      at = pick % model.cuts.size
      reply = operator().delete(model.cuts[at].path)
      expect_outcome(reply, 204, model.lift(at))
    }
    :traffic(first, others) => {
      spots = [first] + others
      receipt = report(spots.map(spot => spot.address()))
      expect receipt.int_at("recorded") == model.report(spots)
      expect receipt.int_at("ignored") == spots.size - receipt.int_at("recorded")
      expect_same_holder(model, first)
    }
    :clock(jump) | :outage(jump) => {
      visits = model.visits.size
      if step is :outage(_) { kill() }
      move_clock(1h * jump.hours)
      if step is :outage(_) { start([]) }
      model.move_clock(jump.hours)

      // Nothing waits for the job that forgets traffic, as reads do for an expiry.
      if model.visits.size < visits { wait(5s) }
    }
    :restart => {
      power_loss()
      start([])
    }
  }
}

// `lists` has the list at each version so far.
fn expect_same_lists(model: Model, edit lists: Map<Text, List<Text>>) {
  list = model.blocks_of(Who.all)
  expect open_blocks() == list
  for who in Who.all {
    held = operator().get("/partners/{who.name}/addresses")
    expect texts_at(held, "blocks") == model.blocks_of([who])
  }

  // A version that a gateway has seen never comes to mean another list.
  expect lists.get_or_insert(version(), list) == list
  for earlier, had in lists {
    added = list.filter(block => not had.has(block))
    expect changes_since(earlier) == (added, had.filter(block => not list.has(block)))
  }
}

fn paths_and_stages(grants: [ModelGrant]) -> List<(Text, Text)> {
  grants.map(grant => (copy grant.path, "{grant.stage.name}"))
}

fn expect_same_grants(model: Model) {
  pending = model.grants.filter(grant => grant.stage is :pending)
  expect grants_at("/requests") == paths_and_stages(pending)
  for who in Who.all {
    own = model.grants.filter(grant => grant.who == who)
    expect grants_at("/partners/{who.name}/grants") == paths_and_stages(own).reversed()
  }

  for grant in model.grants.filter(each_grant => each_grant.stage is not :ended) {
    shown = record_of(grant)
    expect minute_at(shown, "ends_at") == grant.end
    if grant.start is some(start) { expect minute_at(shown, "starts_at") == start }
  }
}

fn expect_same_holder(model: Model, spot: Spot) {
  reply = operator().get("/addresses/{spot.address()}")
  if model.holder_of(spot) is some((who, block)) {
    expect reply.text_at("partner") == who.name and reply.text_at("block") == block
  } else {
    expect reply.status() == 404
  }
}

fn expect_same_suggestions(model: Model, partners: [TestClient]) {
  for grant in model.grants.filter(each_grant => each_grant.stage is :live) {
    reply = partners[Int(grant.who)].get("{grant.path}/suggestion")
    (verdict, blocks) = model.suggestion(grant)
    expect reply.text_at("verdict") == verdict
    if not blocks.is_empty() { expect texts_at(reply, "blocks") == blocks }
  }
}

pub fn compare_with_model(steps: [Step]) {
  with_server(() => {
    partners = Who.all.map(who => new_partner(who.name))
    var model = Model {}, lists = Map<Text, List<Text>>()
    lists[version()] = []
    for step in steps {
      take_step(edit model, partners, step)
      expect_same_lists(model, edit lists)
      expect_same_grants(model)
      expect_same_suggestions(model, partners)
    }

    for spot in all_spots() { expect_same_holder(model, spot) }
  })
}
