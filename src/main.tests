// These tests run the real server on a simulated network, disk and clock.
import json
import time
import server/access_test { Customer }
import server/request_search
import server/scenarios { Reply, TestClient, anonymous, as_user, checkpoint, day, kill, start }

with scenarios

const operator_token = "operator-token-for-tests"

fn with_server(scene: fn()) {
  scenarios.run(main, settings: ["OPERATOR_TOKENS=olga:{operator_token}"], scene)
}

fn with_token(name: Str, token: Str) -> TestClient {
  as_user(name).with_header("authorization", "Bearer {token}")
}

fn operator() -> TestClient { with_token("olga", operator_token) }

fn add_partner(client: TestClient, id: Str) -> Reply {
  client.post("/partners", json.object().put("id", id).finish())
}

// Adds a partner, and returns a client that has its key.
fn new_partner(id: Str) -> TestClient {
  expect add_partner(operator(), id).status() == 201
  with_token(id, issue_key(id).text_at("key"))
}

fn issue_key(partner: Str) -> Reply { operator().post("/partners/{partner}/keys", "") }

fn from_now(duration: Duration) -> Text { time.format(Moment.from_ms(checkpoint().at) + duration) }

// Asks for blocks as the partner that the client is named after.
fn ask(partner: TestClient, blocks: List<Text>, duration: Duration = day) -> Reply {
  body = json.object().put("blocks", blocks).put("ends_at", from_now(duration)).finish()
  partner.post("/partners/{partner.name}/grants", body)
}

fn path_of(grant: Reply) -> Text {
  "/partners/{grant.text_at("partner")}/grants/{grant.text_at("id")}"
}

test "an operator adds a partner, whose id stays taken after a crash" {
  with_server(() => {
    expect add_partner(anonymous(), "acme").status() == 401
    expect add_partner(operator(), "Acme Travel").status() == 400
    expect add_partner(operator(), "acme").status() == 201

    kill()
    start([])
    expect add_partner(operator(), "acme").text_at("error") == "id_taken"
  })
}

test "a partner's key works until it's revoked, and isn't stored" {
  with_server(() => {
    other_key = new_partner("acme")
    issued = issue_key("acme")
    acme = with_token("acme", issued.text_at("key"))
    expect acme.get("/partners/acme/keys").int_at("keys.size") == 2
    expect scenarios.count_writes_containing(issued.text_at("key")) == 0

    expect operator().delete("/partners/acme/keys/{issued.text_at("id")}").status() == 204
    expect acme.get("/partners/acme").status() == 401
    expect other_key.get("/partners/acme").status() == 200
    expect issue_key("nobody").status() == 404
  })
}

test "an operator pages through the partners" {
  with_server(() => {
    for id in ["cove", "acme", "bolt"] { _ = new_partner(id) }
    first = operator().get("/partners?limit=2")
    expect first.text_at("partners.1.id") == "bolt"
    expect operator().get("/partners?from={first.text_at("next")}").text_at("partners.0.id")
      == "cove"
  })
}

test "a request waits in the operators' queue until it's rejected or withdrawn" {
  with_server(() => {
    (acme, bolt) = (new_partner("acme"), new_partner("bolt"))
    (first, second) = (ask(bolt, ["192.0.2.0/24"]), ask(acme, ["2001:DB8::/48", "10.0.0.1"]))
    expect second.json_at("blocks") == `["2001:db8::/48","10.0.0.1/32"]`
    expect operator().get("/requests").text_at("grants.0.partner") == "bolt"

    for_bolt = `{"blocks":["10.0.0.0/8"],"ends_at":"2030-01-01T00:00:00Z"}`
    expect acme.post("/partners/bolt/grants", for_bolt).status() == 404
    expect bolt.post("{path_of(first)}/reject", "").status() == 403
    expect operator().post("{path_of(first)}/reject", "").text_at("status") == "rejected"
    expect bolt.delete(path_of(first)).text_at("error") == "not_pending"
    expect bolt.get("/partners/bolt/grants").text_at("grants.0.decided_by") == "operator:olga"

    expect acme.delete(path_of(second)).status() == 204
    expect acme.get(path_of(second)).status() == 404
    expect operator().get("/requests").int_at("grants.size") == 0
  })
}

test "a request needs well-formed blocks and an end date in the future" {
  with_server(() => {
    acme = new_partner("acme")
    expect ask(acme, []).text_at("field") == "blocks"
    expect ask(acme, ["192.0.2.0/24", "192.0.2.1/24"]).text_at("field") == "blocks[1]"
    expect ask(acme, ["192.0.2.0/24"], 0s).text_at("error") == "already_ended"
    expect ask(acme, ["192.0.2.0/24"], day * 365 * 7000).status() == 201
  })
}

test "a partner has at most 2,000 blocks that are pending or live" {
  with_server(() => {
    acme = new_partner("acme")
    asked = List.filled_by(4, _ => ask(acme, List.filled(500, "192.0.2.0/24")))
    expect ask(acme, ["192.0.2.0/24"]).text_at("error") == "too_many_blocks"
    expect acme.delete(path_of(asked[3])).status() == 204
    expect ask(acme, ["192.0.2.0/24"]).status() == 201
  })
}

// Returns a block that's different for each of the access test's partners.
fn block_for(name: Str, number: Int) -> Text {
  "10.{name.bytes.sum(byte => Int(byte)) % 256}.{number}.0/24"
}

fn set_up_customer(name: Str) -> Customer {
  partner = new_partner(name)
  _ = ask(partner, [block_for(name, 0)])
  spare = issue_key(name)
  revoke = operator().new_request("DELETE", "/partners/{name}/keys/{spare.text_at("id")}", "")
  Customer {
    people: [partner],
    staff: [operator()],
    staff_only: [
      "GET POST /partners",
      "POST DELETE /partners/:partner/keys/*",
      "/requests",
      "/partners/:partner/grants/:id/reject",
    ],
    leavers: [(with_token(name, spare.text_at("key")), revoke)],
  }
}

// This finds each route by itself, and fails if one partner can see or change another's records.
test "each route keeps partners apart" {
  set_time_limit(5m)

  // Anyone may ask for any block, even one that another partner has, since ranges change hands.
  // The items of a list have no name, so they're the input "".
  asks_for_blocks = access_test.Exception.shared_input("POST /partners/:partner/grants", "")
  access_test.run(with_server, set_up_customer, [asks_for_blocks])
}

// This sends thousands of generated requests, and fails if one breaks a rule or gets a 500.
test "no sequence of requests breaks a rule" (seed: request_search.Seed) {
  request_search.run(with_server, seed, set_up_customer)
}
