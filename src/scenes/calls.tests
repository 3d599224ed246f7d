// The one way that a scene makes each call, and reads its reply.
import json
import time
import server/scenarios { Reply, TestClient, as_user, checkpoint, day, move_clock }
import ../main { gateway_token, operator_token }

pub fn with_token(name: Str, token: Str) -> TestClient {
  as_user(name).with_header("authorization", "Bearer {token}")
}

pub fn operator() -> TestClient { with_token("olga", operator_token) }

pub fn gateway() -> TestClient { with_token("edge", gateway_token) }

// Returns the time this many days after day 0, which is when a scene begins.
pub fn on_day(days: Int) -> Moment { Moment.from_seconds(1_803_891_600) + day * days }

pub fn from_now(duration: Duration) -> Moment { Moment.from_ms(checkpoint().at) + duration }

pub fn set_clock(to: Moment) { move_clock(to - Moment.from_ms(checkpoint().at)) }

pub fn texts_at(reply: Reply, path: Str) -> List<Text> {
  json.decode<List<Text>>(reply.json_at(path))
}

pub fn moment_at(reply: Reply, path: Str) -> Moment { json.decode<Moment>(reply.json_at(path)) }

pub fn refusal_in(reply: Reply) -> (Int, Text) { (reply.status(), reply.text_at("error")) }

// Returns the field that a malformed request was refused for.
pub fn bad_field_in(refusal: Reply) -> Text {
  expect refusal_in(refusal) == (400, "bad_request")
  refusal.text_at("field")
}

// Returns the block, the holder and the time of a refusal for a clash.
pub fn clash_in(refusal: Reply) -> (Text, Text, Moment) {
  expect refusal_in(refusal) == (409, "address_taken")
  (refusal.text_at("block"), refusal.text_at("held_by"), moment_at(refusal, "from"))
}

pub fn add_partner(client: TestClient, id: Str) -> Reply {
  client.post("/partners", json.object().put("id", id).finish())
}

// Adds a partner, and returns a client that has its key.
pub fn new_partner(id: Str) -> TestClient {
  expect add_partner(operator(), id).status() == 201
  with_token(id, issue_key(id).text_at("key"))
}

pub fn issue_key(partner: Str) -> Reply { operator().post("/partners/{partner}/keys", "") }

pub fn revoke_key(partner: Str, key: Reply, caller: TestClient = operator()) -> Reply {
  caller.delete("/partners/{partner}/keys/{key.text_at("id")}")
}

pub data Replaced { grant: Text, overlap: Duration }

pub fn move_from(grant: Reply, overlap: Duration) -> Replaced {
  Replaced { grant: grant.text_at("id"), overlap }
}

// Asks for blocks as the partner that the client is named after.
pub fn ask(
  partner: TestClient,
  blocks: List<Text>,
  starts_at: Moment? = none,
  ends_at: Moment = on_day(90),
  replaces: Replaced? = none,
) -> Reply {
  var body = json.object().put("blocks", blocks).put("ends_at", time.format(ends_at))
  if starts_at is some(date) { body = body.put("starts_at", time.format(date)) }
  if replaces is some(Replaced { grant, overlap }) {
    move = json.object().put("grant", grant).put("overlap_seconds", overlap.seconds())
    body = body.object("replaces", move)
  }

  partner.post("/partners/{partner.name}/grants", body.finish())
}

pub fn path_of(grant: Reply) -> Text {
  "/partners/{grant.text_at("partner")}/grants/{grant.text_at("id")}"
}

pub fn approve(grant: Reply, caller: TestClient = operator()) -> Reply {
  caller.post("{path_of(grant)}/approve", "")
}

pub fn approved(request: Reply) -> Reply {
  grant = approve(request)
  expect grant.status() == 200
  grant
}

pub fn reject(grant: Reply, caller: TestClient = operator()) -> Reply {
  caller.post("{path_of(grant)}/reject", "")
}

pub fn withdraw(caller: TestClient, grant: Reply) -> Reply { caller.delete(path_of(grant)) }

pub fn reschedule(caller: TestClient, grant: Reply, starts_at: Moment) -> Reply {
  body = json.object().put("starts_at", time.format(starts_at)).finish()
  caller.post("{path_of(grant)}/reschedule", body)
}

pub fn end_grant(caller: TestClient, grant: Reply) -> Reply {
  caller.post("{path_of(grant)}/end", "")
}

pub fn status_of(grant: Reply) -> Text { operator().get(path_of(grant)).text_at("status") }

pub fn end_date_of(grant: Reply) -> Moment { moment_at(operator().get(path_of(grant)), "ends_at") }

pub fn is_unchanged(grant: Reply) -> Bool { operator().get(path_of(grant)).body == grant.body }

// Whether the store has the grant at this status. Unlike a read of its record, this doesn't wait.
pub fn is_saved_as(grant: Reply, status: Str) -> Bool {
  scenarios.stored_rows("grants").any(row => {
    row.key.contains(grant.text_at("id")) and json.parse(row.value).at("status").text() == status
  })
}

// Returns the path and the status of each grant on a page.
pub fn grants_at(path: Str) -> List<(Text, Text)> {
  page = operator().get(path)
  List.filled_by(page.int_at("grants.size"), at => {
    (partner, id) = (page.text_at("grants.{at}.partner"), page.text_at("grants.{at}.id"))
    ("/partners/{partner}/grants/{id}", page.text_at("grants.{at}.status"))
  })
}

pub fn exclude(
  partner: Str,
  block: Str,
  starts_at: Moment? = none,
  reason: Str? = none,
  caller: TestClient = operator(),
) -> Reply {
  var body = json.object().put("block", block)
  if starts_at is some(date) { body = body.put("starts_at", time.format(date)) }
  if reason is some(text) { body = body.put("reason", text) }
  caller.post("/partners/{partner}/exclusions", body.finish())
}

pub fn exclusion_path(partner: Str, cut: Reply) -> Text {
  "/partners/{partner}/exclusions/{cut.text_at("id")}"
}

pub fn lift(partner: Str, cut: Reply, caller: TestClient = operator()) -> Reply {
  caller.delete(exclusion_path(partner, cut))
}

pub fn open_blocks() -> List<Text> { texts_at(gateway().get("/allowlist"), "blocks") }

pub fn version() -> Text { gateway().get("/allowlist").text_at("version") }

// Returns the blocks that were added, and those that were removed.
pub fn changes_since(earlier: Str) -> (List<Text>, List<Text>) {
  reply = gateway().get("/allowlist/changes?since={earlier}")
  expect reply.text_at("version") == version()
  (texts_at(reply, "added"), texts_at(reply, "removed"))
}

pub fn addresses_of(partner: TestClient) -> List<Text> {
  texts_at(partner.get("/partners/{partner.name}/addresses"), "blocks")
}

pub fn holder_of(address: Str) -> Text { operator().get("/addresses/{address}").text_at("partner") }

pub fn report(addresses: List<Text>, caller: TestClient = gateway()) -> Reply {
  caller.post("/traffic", json.object().put("addresses", addresses).finish())
}

pub fn suggest(caller: TestClient, grant: Reply) -> Reply {
  caller.get("{path_of(grant)}/suggestion")
}

// Returns a grant's verdict, and the blocks that are suggested, if any.
pub fn suggestion_of(grant: Reply) -> (Text, List<Text>) {
  reply = suggest(operator(), grant)
  (
    reply.text_at("verdict"),
    if reply.body.contains(`"blocks"`) { texts_at(reply, "blocks") } else { [] },
  )
}
