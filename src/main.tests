// These tests run the real server on a simulated network, disk and clock.
import json
import server/access_test { Customer }
import server/request_search
import server/scenarios { Reply, TestClient, anonymous, as_user, kill, start }

with scenarios

const operator_token = "operator-token-for-tests"

fn with_server(scene: fn()) {
  scenarios.run(main, settings: ["OPERATOR_TOKENS=olga:{operator_token}"], scene)
}

fn with_token(name: Str, token: Str) -> TestClient {
  as_user(name).with_header("authorization", "Bearer {token}")
}

fn operator() -> TestClient { with_token("olga", operator_token) }

fn add_partner(client: TestClient, id: Str) -> Reply {
  client.post("/partners", json.object().put("id", id).finish())
}

// Adds a partner, and returns a client that has its key.
fn new_partner(id: Str) -> TestClient {
  expect add_partner(operator(), id).status() == 201
  with_token(id, issue_key(id).text_at("key"))
}

fn issue_key(partner: Str) -> Reply { operator().post("/partners/{partner}/keys", "") }

test "an operator adds a partner, whose id stays taken after a crash" {
  with_server(() => {
    expect add_partner(anonymous(), "acme").status() == 401
    expect add_partner(operator(), "Acme Travel").status() == 400
    expect add_partner(operator(), "acme").status() == 201

    kill()
    start([])
    expect add_partner(operator(), "acme").text_at("error") == "id_taken"
  })
}

test "a partner's key works until it's revoked, and isn't stored" {
  with_server(() => {
    other_key = new_partner("acme")
    issued = issue_key("acme")
    acme = with_token("acme", issued.text_at("key"))
    expect acme.get("/partners/acme/keys").int_at("keys.size") == 2
    expect scenarios.count_writes_containing(issued.text_at("key")) == 0

    expect operator().delete("/partners/acme/keys/{issued.text_at("id")}").status() == 204
    expect acme.get("/partners/acme").status() == 401
    expect other_key.get("/partners/acme").status() == 200
    expect issue_key("nobody").status() == 404
  })
}

test "an operator pages through the partners" {
  with_server(() => {
    for id in ["cove", "acme", "bolt"] { _ = new_partner(id) }
    first = operator().get("/partners?limit=2")
    expect first.text_at("partners.1.id") == "bolt"
    expect operator().get("/partners?from={first.text_at("next")}").text_at("partners.0.id")
      == "cove"
  })
}

fn set_up_customer(name: Str) -> Customer {
  partner = new_partner(name)
  spare = issue_key(name)
  revoke = operator().new_request("DELETE", "/partners/{name}/keys/{spare.text_at("id")}", "")
  Customer {
    people: [partner],
    staff: [operator()],
    staff_only: ["GET POST /partners", "POST DELETE /partners/:partner/keys/*"],
    leavers: [(with_token(name, spare.text_at("key")), revoke)],
  }
}

// This finds each route by itself, and fails if one partner can see or change another's records.
test "each route keeps partners apart" {
  set_time_limit(5m)
  access_test.run(with_server, set_up_customer)
}

// This sends thousands of generated requests, and fails if one breaks a rule or gets a 500.
test "no sequence of requests breaks a rule" (seed: request_search.Seed) {
  request_search.run(with_server, seed, set_up_customer)
}
